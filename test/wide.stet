// Undoes, redoes and applies batches that add or remove very many fields of one record.
import multiedit { Edit, Selection, Value }

const field_count = 100_000

fn record_of(pairs: [(Text, Int)]) -> Value {
  :record(Map.of(pairs, ((name, number)) => (name, Value.of(number))))
}

fn main() {
  added = List.filled_by(field_count, at => (Text("k{at}"), at))
  original = record_of([(Text("z"), 1)] + added + [(Text("a"), 2), (Text("m"), 3)])
  var selection = Selection<Int>.new()
  selection.select(0, Value.parse(`{"z":1,"a":2}`))
  _ = selection.apply(added.map(((name, number)) => Edit.put([name], Value.of(number))))
  start = Clock.monotonic()
  patches = selection.undo() else panic("there was a step")
  patched = patches[0].applied_to(original)
  elapsed = Clock.monotonic() - start
  Console.print("{field_count} puts undone, and that patch applied: {elapsed}")
  if selection.value(0)?.text() != `{"z":1,"a":2}` or patched.text() != `{"z":1,"a":2,"m":3}` {
    panic("wrong undo")
  }

  if elapsed > 5s { panic("they took {elapsed}") }
}
