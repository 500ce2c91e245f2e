// A trace is what one field held before each change of a batch, and after the last. This shows when
// two traces of a keyed list end with the same entries in the same order.
import ../paths { ListKey, Step, entry_name, has_own_keys, is_named }
import ../value { Value, alike, fields_alike }
import ./writes {
  all_named, entries_of, entry_inside, has_name, has_twice, inside, is_ahead, keeps_order,
  lists_alike, position,
}

pub spec fn at_time(trace: [Value?], time: Int) -> Value? { try trace.get(time) }

// The trace of one field or entry of what's in this trace.
pub spec fn trace_inside(trace: [Value?], step: Step) -> [Value?] {
  opaque

  claim every time: Int {
    identical(at_time(result, time), inside(at_time(trace, time), step))
  }

  trace.map(parent => inside(parent, step))
}

// The time since when the field has been there without a break, going no further back than `start`.
pub spec fn present_since(trace: [Value?], start: Int, end: Int) -> Int {
  opaque

  claim start <= result <= max(start, end)
  claim every time in result..end { at_time(trace, time) is not none }
  claim result == start or at_time(trace, result - 1) is none
  decreases end - start

  if end <= start { return start }
  if at_time(trace, end - 1) is none { end } else { present_since(trace, start, end - 1) }
}

pub proof fn stays_put(trace: [Value?], start: Int, end: Int) {
  require every time in start..end { identical(at_time(trace, time + 1), at_time(trace, time)) }
  claim every time in start..=end { identical(at_time(trace, time), at_time(trace, start)) }
  decreases end - start

  if start < end { stays_put(trace, start, end - 1) }
}

pub proof fn stays_present(trace: [Value?], start: Int, end: Int) {
  require at_time(trace, start) is not none
  require every time in start..end {
    at_time(trace, time) is none or at_time(trace, time + 1) is not none
  }

  claim every time in start..=end { at_time(trace, time) is not none }
  decreases end - start

  if start < end { stays_present(trace, start, end - 1) }
}

// The trace of a keyed list, from one time to another.
pub spec data ListTrace { trace: [Value?], key: ListKey, start: Int, end: Int }

pub spec fn ListTrace.entries(self, time: Int) -> [Value] { entries_of(at_time(@trace, time)) }

pub spec fn ListTrace.is_valid(self) -> Bool {
  @start <= @end
    and (every time in @start..=@end { at_time(@trace, time) is not some(:record(_)) })
    and every time in @start..@end { keeps_order(@entries(time), @entries(time + 1), @key) }
}

pub spec fn ListTrace.since(self, name: Text) -> Int {
  present_since(trace_inside(@trace, Step { name, key: @key }), @start, @end)
}

pub spec fn ListTrace.last_entry(self, name: Text) -> Value? {
  inside(at_time(@trace, @end), Step { name, key: @key })
}

pub spec fn ListTrace.has(self, time: Int, name: Text) -> Bool {
  has_name(@entries(time), @key, name)
}

pub spec fn ListTrace.is_ahead_at(self, time: Int, name: Text, other: Text) -> Bool {
  is_ahead(@entries(time), @key, name, other)
}

proof fn there_since(list: ListTrace, name: Text) {
  require list.is_valid(), list.has(list.end, name)

  spec since = list.since(name)

  claim every time in since..=list.end { list.has(time, name) }
  claim since == list.start or not list.has(since - 1, name)
}

proof fn order_lasts(list: ListTrace, name: Text, other: Text, from: Int) {
  require list.is_valid(), list.start <= from <= list.end
  require every time in from + 1..=list.end { list.has(time, name) and list.has(time, other) }
  claim list.is_ahead_at(list.end, name, other) == list.is_ahead_at(from, name, other)
  claim has_twice(list.entries(list.end), list.key, name)
    == has_twice(list.entries(from), list.key, name)
  decreases list.end - from

  if from < list.end { order_lasts(list, name, other, from + 1) }
}

pub proof fn names_last(list: ListTrace, from: Int) {
  require list.is_valid(), list.start <= from <= list.end
  claim all_named(list.entries(list.end), list.key) == all_named(list.entries(from), list.key)
  decreases list.end - from

  if from < list.end { names_last(list, from + 1) }
}

// Entries end up in the order in which they last joined the list.
proof fn ordered_by_age(list: ListTrace, name: Text, other: Text) {
  require list.is_valid(), list.has(list.end, name), list.has(list.end, other)
  claim list.is_ahead_at(list.end, name, other)
    == (list.since(name) < list.since(other)
      or (list.since(name) == list.start and list.is_ahead_at(list.start, name, other)))

  there_since(list, name)
  there_since(list, other)
  latest = max(list.since(name), list.since(other))
  order_lasts(list, name, other, max(list.start, latest - 1))
}

proof fn twins_are_old(list: ListTrace, name: Text) {
  require list.is_valid(), list.has(list.end, name)
  claim has_twice(list.entries(list.end), list.key, name)
    == (list.since(name) == list.start and has_twice(list.entries(list.start), list.key, name))

  order_lasts(list, name, name, max(list.start, list.since(name) - 1))
}

// Whether an entry that the batch removed and added again can be left where it was, as it is in the
// patched list.
pub spec fn can_stay(made: ListTrace, patched: ListTrace, name: Text) -> Bool {
  patched.since(name) == made.start
    and not has_twice(made.entries(made.start), made.key, name)
    and every other: Text {
      if made.is_ahead_at(made.end, other, name) {
        made.is_ahead_at(made.start, other, name) and patched.since(other) == made.start
      }
    }
}

pub proof fn ends_alike(made: ListTrace, patched: ListTrace) {
  spec key = made.key
  spec end = made.end

  require made.is_valid(),
    patched.is_valid(),
    identical(patched, ListTrace { ..made, trace: patched.trace })
  require identical(made.entries(made.start), patched.entries(made.start))
  require has_own_keys(made.entries(end), key)
  require every name: Text {
    fields_alike(made.last_entry(name), patched.last_entry(name))
  }

  require every name: Text {
    if made.has(end, name) {
      patched.since(name) == made.since(name) or can_stay(made, patched, name)
    }
  }

  claim lists_alike(made.entries(end), patched.entries(end))

  prove every name: Text { made.has(end, name) == patched.has(end, name) }
  names_last(made, made.start)
  prove every name: Text { not has_twice(patched.entries(end), key, name) } by {
    if made.has(end, name) {
      no_twins(made.entries(end), key, name)
      twins_are_old(made, name)
      twins_are_old(patched, name)
    }
  }

  keys_are_own(patched.entries(end), key)
  prove every name: Text {
    every other: Text {
      if made.has(end, other) and made.is_ahead_at(end, name, other) {
        patched.is_ahead_at(end, name, other)
      }
    }
  } by {
    ordered_by_age(made, name, other)
    ordered_by_age(patched, name, other)
  }

  same_lists(made.entries(end), patched.entries(end), key, 0)
}

proof fn no_twins(entries: [Value], key: ListKey, name: Text) {
  require has_own_keys(entries, key)
  claim not has_twice(entries, key, name)
  decreases entries.size

  if entries.size > 0 { no_twins(entries[..entries.size - 1], key, name) }
}

pub proof fn twins_count(entries: [Value], key: ListKey, name: Text, first: Int, second: Int) {
  require 0 <= first < second < entries.size,
    is_named(entries[first], key, name),
    is_named(entries[second], key, name)
  claim has_twice(entries, key, name)
  decreases entries.size

  if second < entries.size - 1 {
    twins_count(entries[..entries.size - 1], key, name, first, second)
  }
}

proof fn keys_are_own(entries: [Value], key: ListKey) {
  require all_named(entries, key), every name: Text { not has_twice(entries, key, name) }
  claim has_own_keys(entries, key)

  prove every at in 0..entries.size {
    every earlier in 0..at {
      if entry_name(entries[at], key) is some(name) { not is_named(entries[earlier], key, name) }
    }
  } by {
    if entry_name(entries[at], key) is some(name) and is_named(entries[earlier], key, name) {
      twins_count(entries, key, name, earlier, at)
    }
  }
}

// Two lists with the same names in the same order have them in the same positions.
proof fn same_lists(a: [Value], b: [Value], key: ListKey, done: Int) {
  require has_own_keys(a, key), has_own_keys(b, key), 0 <= done <= min(a.size, b.size)
  require every name: Text {
    fields_alike(a.get(position(a, key, name)), b.get(position(b, key, name)))
  }

  require every name: Text {
    every other: Text {
      if has_name(a, key, other) and is_ahead(a, key, name, other) { is_ahead(b, key, name, other) }
    }
  }

  require every at in 0..done {
    entry_name(a[at], key) == entry_name(b[at], key) and alike(a[at], b[at])
  }

  claim lists_alike(a, b)
  decreases a.size - done

  if done < a.size and entry_name(a[done], key) is some(name) {
    prove done <= position(b, key, name) < b.size
  }

  if done < b.size and entry_name(b[done], key) is some(other) {
    prove position(b, key, other) == done
    if entry_name(a[done], key) is some(name) { same_lists(a, b, key, done + 1) }
  }
}
