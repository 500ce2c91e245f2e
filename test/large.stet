// Runs a very large selection, and very wide and deep items, through a real build.
import multiedit { KeyedList, Limit, Number, Selection, Value }

const lists: List<KeyedList> = [KeyedList { at: ["layers"], key: :field("id") }]

fn layered(layer_count: Int, first_id: Int) -> Value {
  layers = List.filled_by(layer_count, at => "\{\"id\":{first_id + at},\"blur\":{at % 7}.5}")
  Value.parse("\{\"x\":{first_id},\"fill\":\"red\",\"layers\":[{layers.join(",")}]}")
}

fn timed<E>(title: Str, item_count: Int, value_for: fn(Int) -> Value fails E) {
  limits: List<Limit> = [
    Limit { at: ["x"], rule: :at_least(Number(0)) },
    Limit { at: ["layers", "*", "blur"], rule: :at_most(Number(10)) },
  ]

  var selection = Selection<Int>.new(lists)
  start = Clock.monotonic()
  for id in reverse 0..item_count { selection.select(id, value_for(id), limits) }
  selected = Clock.monotonic()
  view = selection.view() else panic("nothing is selected")
  viewed = Clock.monotonic()
  patches =
    selection.apply([:nudge(["x"], Number(1)), :add(["layers"], Value.parse(`{"id":"top"}`))])
  applied = Clock.monotonic()

  if view.at(["x"])?.status != :mixed
      or patches.count((_, patch) => patch.changes.size == 2) != item_count {
    panic("{title}: wrong answer")
  }

  Console.print(
    "{title}: select {selected - start}, view {viewed - selected}, apply {applied - viewed}"
  )
}

// Work for each limit that grew with the item would make this take minutes.
fn timed_with_own_limits(layer_count: Int) {
  limits = List.filled_by(layer_count, at => Limit { at: ["layers", "{at}"], rule: :locked })
  var selection = Selection<Int>.new(lists)
  selection.select(0, layered(layer_count + 1, 0), limits)
  start = Clock.monotonic()
  _ = selection.apply([:nudge(["layers", "{layer_count}", "blur"], Number(1))])
  elapsed = Clock.monotonic() - start
  Console.print("{layer_count} locked layers: apply {elapsed}")
  if elapsed > 2s { panic("one nudge took {elapsed}") }
}

fn main() {
  timed_with_own_limits(10_000)
  timed("12 items", 12, id => layered(5, id % 3))
  timed("100,000 items", 100_000, id => layered(5, id % 3))
  timed("12 items of 50,000 layers", 12, id => layered(50_000, id * 1000))

  nested = `{"a":`.repeat(98) + "1" + "}".repeat(98)
  timed("1,000 items 99 levels deep", 1000, id => Value.parse("\{\"x\":{id},\"a\":{nested}}"))
}
