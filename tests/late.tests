// Patches that reach an original after it has been changed elsewhere.
import json
import multiedit { Conflict, Edit, Number, Patch, Value }
import ./helpers { patch_for, patched }

const plain = `{"id":"shadow","blur":4}`
const navy = `{"id":"shadow","blur":9,"color":"navy"}`
const glow = `{"id":"glow"}`
const shadow: List<Text> = ["effects", "shadow"]
const blur: List<Text> = ["effects", "shadow", "blur"]

fn effects(entries: [Str]) -> Text { "\{\"effects\":[{entries.join(",")}]}" }

fn add_effect(entry: Str) -> Edit { :add(["effects"], Value.parse(entry)) }

test "adding an entry keeps the one that the original has gained, whole and in its place" {
  patch = patch_for(each(`{"effects":[]}`, `{"effects":null}`, "\{}"), [add_effect(plain)])
  expect patched(patch, effects([navy, glow])) == effects([navy, glow])
  expect patched(patch, effects([glow])) == effects([glow, plain])
}

test "the rest of a patch applies beside an entry that was kept" {
  patch = patch_for(each(effects([]), "\{}"), [add_effect(plain), add_effect(glow)])
  expect patched(patch, effects([navy])) == effects([navy, glow])
}

test "an edit to a field of an added entry applies to the one that was kept" {
  nudged = patch_for(effects([]), [add_effect(plain), :nudge(blur, Number(1))])
  expect patched(nudged, effects([navy])) == effects([`{"id":"shadow","blur":5,"color":"navy"}`])

  removed = patch_for(effects([]), [add_effect(plain), :remove(blur)])
  expect patched(removed, effects([navy])) == effects([`{"id":"shadow","color":"navy"}`])
}

test "a set or put of a whole entry replaces the original's" {
  put = Edit.put(shadow, Value.parse(plain))
  expect patched(patch_for(effects([]), [put]), effects([navy])) == effects([plain])

  edits: List<Edit> = [add_effect(`{"id":"shadow"}`), :set(shadow, Value.parse(plain))]
  expect patched(patch_for(each(effects([]), "\{}"), edits), effects([navy])) == effects([plain])
}

test "adding to a list that the item had doesn't bring that list back" {
  patch = patch_for(effects([]), [add_effect(plain)])
  expect patched(patch, each("\{}", `{"effects":null}`)) fails Conflict { misfit: :no_place, .. }
}

test "a patch that an earlier version saved still reads, and applies" {
  patch = json.decode<Patch>("""
    \{"changes":[
      \{"steps":[\{"name":"effects"},\{"name":"shadow","key":\{"field":"id"}}],
        "action":\{"add":\{"id":"shadow","blur":4}}},
      \{"steps":[\{"name":"tags"},\{"name":"b","key":"itself"}],"action":\{"put":"b"}},
      \{"steps":[\{"name":"x"}],"action":"remove"}]}
    """)
  expect patched(patch, `{"x":1,"tags":["a"]}`) == "\{\"tags\":[\"a\",\"b\"],\"effects\":[{plain}]}"
  expect patched(patch, "\{\"tags\":[],\"effects\":[{navy}]}")
    == "\{\"tags\":[\"b\"],\"effects\":[{navy}]}"
}
