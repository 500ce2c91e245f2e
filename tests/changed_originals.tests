// Patches that reach an original after it has been changed elsewhere.
import json
import multiedit { Conflict, Edit, KeyedList, Number, Patch, Selection, Value }
import ./support/helpers { add_effect, add_tag, nudge, patch_for, patched, remove_tag }

const plain = `{"id":"shadow","blur":4}`
const navy = `{"id":"shadow","blur":9,"color":"navy"}`
const glow = `{"id":"glow"}`
const shadow: List<Text> = ["effects", "shadow"]
const blur: List<Text> = ["effects", "shadow", "blur"]

fn effects(entries: [Str]) -> Text { "\{\"effects\":[{entries.join(",")}]}" }

test "adding an entry keeps the one that the original has gained, whole and in its place" {
  patch = patch_for(each(`{"effects":[]}`, `{"effects":null}`, "\{}"), [add_effect(plain)])
  expect patched(patch, effects([navy, glow])) == effects([navy, glow])
  expect patched(patch, effects([glow])) == effects([glow, plain])
}

test "the rest of a patch applies beside an entry that was kept" {
  patch = patch_for(each(effects([]), "\{}"), [add_effect(plain), add_effect(glow)])
  expect patched(patch, effects([navy])) == effects([navy, glow])
}

test "an edit to a field of an added entry applies to the one that was kept" {
  nudged = patch_for(effects([]), [add_effect(plain), :nudge(blur, Number(1))])
  expect patched(nudged, effects([navy])) == effects([`{"id":"shadow","blur":5,"color":"navy"}`])

  removed = patch_for(effects([]), [add_effect(plain), :remove(blur)])
  expect patched(removed, effects([navy])) == effects([`{"id":"shadow","color":"navy"}`])
}

test "a set or put of a whole entry replaces the original's" {
  put = Edit.put(shadow, Value.parse(plain))
  expect patched(patch_for(effects([]), [put]), effects([navy])) == effects([plain])

  edits: List<Edit> = [add_effect(`{"id":"shadow"}`), :set(shadow, Value.parse(plain))]
  expect patched(patch_for(each(effects([]), "\{}"), edits), effects([navy])) == effects([plain])
}

test "adding to a list that the item had doesn't bring that list back" {
  patch = patch_for(effects([]), [add_effect(plain)])
  expect patched(patch, each("\{}", `{"effects":null}`)) fails Conflict { misfit: :no_place, .. }
}

test "a patch that an earlier version saved still reads, and applies" {
  patch = json.decode<Patch>("""
    \{"changes":[
      \{"steps":[\{"name":"effects"},\{"name":"shadow","key":\{"field":"id"}}],
        "action":\{"add":\{"id":"shadow","blur":4}}},
      \{"steps":[\{"name":"tags"},\{"name":"b","key":"itself"}],"action":\{"put":"b"}},
      \{"steps":[\{"name":"x"}],"action":"remove"}]}
    """)
  expect patched(patch, `{"x":1,"tags":["a"]}`) == "\{\"tags\":[\"a\",\"b\"],\"effects\":[{plain}]}"
  expect patched(patch, "\{\"tags\":[],\"effects\":[{navy}]}")
    == "\{\"tags\":[\"b\"],\"effects\":[{navy}]}"
}

test "nudges that cancel out write nothing" {
  expect patch_for(`{"x":1,"y":1}`, [nudge("x", 2), nudge("x", -2)]).is_empty()

  patch = patch_for(`{"x":1,"y":1}`, [nudge("x", 2), nudge("y", 1), nudge("x", -2)])
  expect patched(patch, `{"x":7,"y":1}`) == `{"x":7,"y":2}`
  expect patched(patch, `{"x":1,"y":200}`) == `{"x":1,"y":2}`
}

test "a tag that's added and removed again stays in an original that has gained it" {
  edits = [add_tag("final"), remove_tag("final")]
  expect patch_for(`{"tags":["ui"]}`, edits).is_empty()

  // The item is left with a list that it didn't have, so that much is a change.
  patch = patch_for(each("\{}", `{"tags":null}`), edits)
  expect patched(patch, each("\{}", `{"tags":null}`)) == `{"tags":[]}`
  expect patched(patch, `{"tags":["ui","final"]}`) == `{"tags":["ui","final"]}`
}

test "an entry that's removed and added again has moved, unless it was last" {
  edits = [remove_tag("a"), add_tag("a")]
  expect patched(patch_for(`{"tags":["a","b"]}`, edits), `{"tags":["a","b"]}`)
    == `{"tags":["b","a"]}`
  expect patch_for(`{"tags":["b","a"]}`, edits).is_empty()
  expect patch_for(`{"tags":["a","b"]}`, edits + [remove_tag("b"), add_tag("b")]).is_empty()

  patch = patch_for(`{"tags":["b","a"]}`, edits + [add_tag("c")])
  expect patched(patch, `{"tags":["b"]}`) == `{"tags":["b","c"]}`
}

test "an entry that ends in its place is left alone, even if the one before it is replaced" {
  patch = patch_for(effects([`{"id":"shadow"}`, glow]), [
    :remove(shadow),
    add_effect(plain),
    :remove(["effects", "glow"]),
    add_effect(glow),
  ])
  expect patched(patch, effects([navy, `{"id":"glow","on":true}`]))
    == effects([plain, `{"id":"glow","on":true}`])
}

test "a record is written whole if it's set, unless it ends as it was" {
  source = `{"stroke":{"width":1,"color":"red"}}`
  widen = Edit.nudge(["stroke", "width"], Number(1))
  thin = Edit.set(["stroke"], Value.parse(`{"width":1,"color":"red"}`))
  wide = Edit.set(["stroke"], Value.parse(`{"width":2,"color":"red"}`))
  blue = `{"stroke":{"width":1,"color":"blue"}}`
  expect patch_for(source, [widen, thin]).is_empty()
  expect patched(patch_for(source, [wide]), blue) == `{"stroke":{"width":2,"color":"red"}}`
  expect patched(patch_for(source, [widen, wide]), blue) == `{"stroke":{"width":2,"color":"blue"}}`
}

test "a field that's removed and put back is as it was" {
  expect patch_for(`{"x":1,"y":1}`, [:remove(["x"]), :put(["x"], Value.of(1))]).is_empty()
}

test "edits that cancel out don't disturb an entry that was kept" {
  undone: List<Edit> = each(
    [:nudge(blur, Number(1)), :nudge(blur, Number(-1))],
    [:put(shadow + ["color"], :text("red")), :remove(shadow + ["color"])],
    [:remove(shadow), add_effect(plain)],
  )
  patch = patch_for(each(effects([]), "\{}"), [add_effect(plain)] + undone)
  expect patched(patch, effects([navy, glow])) == effects([navy, glow])
}

test "a set in an added entry reaches the one that was kept, even with the value that was added" {
  four = each(Edit.set(blur, Value.of(4)), :put(blur, Value.of(4)))
  edits: List<Edit> = each([four], [:nudge(blur, Number(1)), four])
  patch = patch_for(each(effects([]), "\{}"), [add_effect(plain)] + edits)
  expect patched(patch, effects([navy])) == effects([`{"id":"shadow","blur":4,"color":"navy"}`])

  whole = each(Edit.set(shadow, Value.parse(plain)), :put(shadow, Value.parse(plain)))
  replacing = patch_for(each(effects([]), "\{}"), [add_effect(plain), whole])
  expect patched(replacing, effects([navy, glow])) == effects([plain, glow])
}

test "an added entry may come with a tag twice, if the batch then mends that" {
  var selection = Selection<Int>.new([
    KeyedList { at: ["effects"], key: :field("id") },
    KeyedList { at: ["effects", "*", "tags"], key: :itself },
  ])
  selection.select(0, Value.parse(effects([])))
  patches = selection.apply([
    add_effect(`{"id":"shadow","tags":["a","a"]}`),
    :remove(shadow + ["tags", "a"]),
    :add(shadow + ["tags"], :text("a")),
  ])
  expect patched(patches[0], effects([])) == effects([`{"id":"shadow","tags":["a"]}`])
}
