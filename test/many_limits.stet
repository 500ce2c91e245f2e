// A limit for each of an item's fields should cost about as much as one "*" that covers them all,
// whatever holds the fields and whatever the edit changes.
import multiedit { Edit, KeyedList, Limit, Number, Selection, Value }

const field_count = 2000

// Going over the item once for each limit is hundreds of times slower, so this leaves room for a
// busy machine.
const max_ratio = 40

type Holder = record | keyed_list | plain_list
type Extent = none_of_them | the_last | all_of_them

// The fields are named 0, 1, 2 and so on. Those from `first_raised` on have another size.
fn holding(holder: Holder, first_raised: Int) -> Value {
  fields = List.filled_by(field_count, at => {
    Value.parse("\{\"id\":{at},\"size\":{if at < first_raised { 1 } else { 2 }}}")
  })

  if holder is not :record { return :list(fields) }

  var named = Map<Text, Value>()
  for at, field in fields { named["{at}"] = field }
  :record(named)
}

fn edit_of(holder: Holder, extent: Extent) -> Edit {
  match extent {
    :none_of_them => :put(["other"], :null)
    :the_last => :set(["box"], holding(holder, field_count - 1))
    :all_of_them => :set(["box"], holding(holder, 0))
  }
}

// The best of a few tries.
fn time_of(holder: Holder, edits: [Edit], patterns: [List<Text>]) -> Duration {
  lists: List<KeyedList> = if holder is :keyed_list {
    [KeyedList { at: ["box"], key: :field("id") }]
  } else {
    []
  }

  item = Value.record(Map.of_pairs([(Text("box"), holding(holder, field_count))]))
  limits = patterns.map(at => Limit { at, rule: :at_most(Number(2)) })
  times = List.filled_by(5, _ => {
    var selection = Selection<Int>.new(lists)
    selection.select(0, item, limits)
    start = Clock.monotonic()
    _ = selection.apply(edits)
    Clock.monotonic() - start
  })

  times.min() else panic("there were some tries")
}

fn main() -> u8 {
  var slow_count = 0
  for holder in Holder.all {
    for extent in Extent.all {
      for top in [Text("box"), "*"] {
        edits = [edit_of(holder, extent)]
        one = time_of(holder, edits, [[top, "*", "size"]])
        many = time_of(holder, edits, List.filled_by(field_count, at => [top, "{at}", "size"]))
        Console.print("{holder.name} at {top}, changing {extent.name}: one {one}, many {many}")
        if many > one * max_ratio { slow_count += 1 }
      }
    }
  }

  Console.print("{slow_count} too slow")
  if slow_count == 0 { 0 } else { 1 }
}
