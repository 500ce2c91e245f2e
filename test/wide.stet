// Undoes, redoes and applies batches that add or remove very many fields of one record.
import multiedit { Edit, KeyedList, Selection, Value }

const field_count = 100_000

// Each call takes well under a second, and a minute if a removal goes over the record's other
// fields.
const max_time = 5s

const lists: List<KeyedList> = [
  KeyedList { at: ["layers"], key: :field("id") },
  KeyedList { at: ["a", "*"], key: :itself },
]

fn record_of(pairs: [(Text, Int)]) -> Value {
  :record(Map.of(pairs, ((name, number)) => (name, Value.of(number))))
}

fn check_original_with_more_fields() {
  added = List.filled_by(field_count, at => (Text("k{at}"), at))
  original = record_of([(Text("z"), 1)] + added + [(Text("a"), 2), (Text("m"), 3)])
  var selection = Selection<Int>.new()
  selection.select(0, Value.parse(`{"z":1,"a":2}`))
  _ = selection.apply(added.map(((name, number)) => Edit.put([name], Value.of(number))))
  start = Clock.monotonic()
  patches = selection.undo() else panic("there was a step")
  patched = patches[0].applied_to(original)
  elapsed = Clock.monotonic() - start
  Console.print("{field_count} puts undone, and that patch applied: {elapsed}")
  if selection.value(0)?.text() != `{"z":1,"a":2}` or patched.text() != `{"z":1,"a":2,"m":3}` {
    panic("wrong undo")
  }

  if elapsed > max_time { panic("they took {elapsed}") }
}

fn for_each_field(edits_at: fn(Text) -> List<Edit>) -> List<Edit> {
  List.filled_by(field_count, at => edits_at("k{at}")).join([])
}

fn timed<T: Owned, E>(title: Str, edit times: List<Text>, call: fn() -> T fails E) -> T fails E {
  start = Clock.monotonic()
  answer = call()
  elapsed = Clock.monotonic() - start
  times.push("{title} {elapsed}")
  if elapsed > max_time { panic("{times}") }
  answer
}

// Makes the batches under one name, undoes and redoes them, and applies every patch.
fn check(title: Str, source: Str, batches: [List<Edit>]) {
  var original = Value.parse(source), times = List<Text>()
  var selection = Selection<Int>.new(lists)
  selection.select(0, original)
  for batch in batches {
    patch = timed("apply", edit times, () => selection.apply(batch, gesture: "g"))[0]
    original = timed("its patch", edit times, () => patch.applied_to(original))
  }

  for is_undo in [true, false] {
    expected = if is_undo { Value.parse(source) } else { copy original }
    patches = timed(if is_undo { "undo" } else { "redo" }, edit times, () => {
      (if is_undo { selection.undo() } else { selection.redo() }) else panic("there was a step")
    })

    start = if is_undo { copy original } else { Value.parse(source) }
    patched = timed("its patch", edit times, () => patches[0].applied_to(start))
    if patched != expected or selection.value(0)?.text() != patched.text() {
      panic("{title}: wrong value")
    }
  }

  Console.print("{title}: {times.join(", ")}")
}

fn main() {
  check_original_with_more_fields()

  wide = record_of(List.filled_by(field_count, at => (Text("k{at}"), at))).text()
  puts = for_each_field(name => [:put(["a", name], :null)])
  check("put", `{"a":{}}`, [puts])
  check("put, and then set whole", `{"a":{"z":1}}`, [puts, [:set(["a"], :null)]])
  check("added to", `{"a":{}}`, [for_each_field(name => [:add(["a", name], :text("tag"))])])
  check("removed", wide, [for_each_field(name => [:remove([name])])])
  check("removed and put again", wide, [
    for_each_field(name => [:remove([name]), :put([name], :null)]),
  ])
  check(
    "removed from two records in turn",
    "\{\"b\":{wide},\"layers\":[\{\"id\":0,\"c\":{wide}}]}",
    [for_each_field(name => [:remove(["b", name]), :remove(["layers", "0", "c", name])])],
  )
}
