// Why the order of an item's fields doesn't matter to its checks.
part of problems

// The order of an item's fields makes no difference to what's wrong with it.
pub proof fn checks_agree(
  a: Value,
  b: Value,
  original: Value,
  limits: [Limit],
  lists: [KeyedList],
) {
  require alike(a, b)
  claim every path: List<Text> { has_bad_list(a, lists, path) == has_bad_list(b, lists, path) }
  claim every limit in limits {
    every path: List<Text> {
      limit.is_broken_at(path, lists, original, a) == limit.is_broken_at(path, lists, original, b)
    }
  }

  alike_both_ways(a, b)
  prove every path: List<Text> { has_bad_list(a, lists, path) == has_bad_list(b, lists, path) } by {
    alike_bad_list(a, b, lists, path)
  }

  prove every limit in limits {
    every path: List<Text> {
      limit.is_broken_at(path, lists, original, a) == limit.is_broken_at(path, lists, original, b)
    }
  } by {
    if not limit.is_broken_at(path, lists, original, b) {
      alike_keeps_limit(limit, path, lists, original, a, b)
    }

    if not limit.is_broken_at(path, lists, original, a) {
      alike_keeps_limit(limit, path, lists, original, b, a)
    }
  }
}

// The checks on an edited item hold for the patched one, whose fields may be in another order.
pub proof fn still_passes(
  patched: Value,
  edited: Value,
  original: Value,
  limits: [Limit],
  lists: [KeyedList],
) {
  require identical(patched, edited) or alike(patched, edited)
  require is_well_keyed(edited, lists), lists_broken_limits([], limits, lists, original, edited)
  claim is_well_keyed(patched, lists)
  claim keeps_limits(original, patched, limits, lists)

  if not identical(patched, edited) {
    alike_well_keyed(patched, edited, lists)
    prove every limit in limits {
      every path: List<Text> {
        not limit.is_broken_at(path, lists, original, patched)
          and limit.is_kept_at(path, lists, original, patched)
      }
    } by {
      alike_keeps_limit(limit, path, lists, original, patched, edited)
    }
  }
}
