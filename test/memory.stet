// Checks the peak memory of undoing and refusing edits to a large item with large limits.
import multiedit { KeyedList, Limit, Number, Reason, Selection, Value }
import unix { Process }

const lists: List<KeyedList> = [KeyedList { at: ["layers"], key: :field("id") }]

fn peak_megabytes() -> Int {
  :ok(_, _, bytes) = Process.resource_usage() else panic("the peak can't be read")
  bytes / 1_000_000
}

fn document(layer_count: Int, font: Str) -> Value {
  layers = List.filled_by(layer_count, at => "\{\"id\":{at},\"blur\":1,\"font\":\"{font}\"}")
  Value.parse("\{\"layers\":[{layers.join(",")}]}")
}

fn font_limit() -> Limit {
  Limit {
    at: ["layers", "*", "font"],
    rule: :one_of(List.filled_by(1500, at => Value.text("Font family {at}"))),
  }
}

// Ways for an item's limits to be large, with every layer outside each of them.
type Bulk = many_choices | large_choice | many_bounds | many_required

fn limits_of(bulk: Bulk) -> List<Limit> {
  match bulk {
    :many_choices => [font_limit()]
    :large_choice => [Limit { at: ["layers", "*"], rule: :one_of([document(100, "Serif")]) }]
    :many_bounds => List.filled_by(100, at => Limit {
      at: ["layers", "*", "blur"],
      rule: :at_least(Number(at + 2)),
    })
    :many_required =>
      List.filled_by(100, at => Limit { at: ["layers", "*", "{at}", "size"], rule: :required })
  }
}

// An accepted undo needs memory in step with the item plus its limits. The peak never falls, so
// each of these has to stay under the same bound.
fn check_undo(title: Str, limits: [Limit]) {
  item = document(20_000, "Missing")
  var selection = Selection<Int>.new(lists)
  selection.select(0, item, limits)
  _ = selection.apply([:set(["layers"], :list([]))])
  _ = selection.undo()
  Console.print("{title}: {peak_megabytes()} MB")
  if selection.value(0) != item { panic("{title}: the layers didn't come back") }
  if peak_megabytes() > 150 { panic("{title}: the undo took too much memory") }
}

// Each problem has its own rule, so a refusal can't take less than that many copies.
fn check_refusal(layer_count: Int) {
  limit = font_limit()
  copies = List.filled(layer_count, limit.rule).size
  least = peak_megabytes()
  var selection = Selection<Int>.new(lists)
  selection.select(0, document(layer_count, "Font family 0"), [limit])
  missing = document(layer_count, "Missing")
  expected = Reason.limit(limit.rule)
  _ = selection.apply([:set([], missing)]) catch refusal {
    Console.print("a refusal: {peak_megabytes()} MB, and its rules alone {least} MB")
    :offenders([offender]) = refusal else panic("wrong refusal")
    if offender.problems.count(problem => problem.reason == expected) != copies {
      panic("a problem is missing")
    }

    if peak_megabytes() > least * 3 / 2 { panic("the refusal took too much memory") }
    return
  }

  panic("it wasn't refused")
}

fn main() {
  for bulk in Bulk.all { check_undo(bulk.name, limits_of(bulk)) }
  check_refusal(3000)
}
