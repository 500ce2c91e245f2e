// Why the fates that are chosen for a batch's changes are safe.
part of net

spec fn Spot.plan(self, fates: [Fate]) -> Plan { Plan { log: @log, fates, depth: @depth } }

// Whether the group is in order, and none of its changes has been given a fate yet.
spec fn Spot.is_undecided(self, group: [Int], fates: [Fate]) -> Bool {
  fates.size == @log.size and group.strictly_sorted((a, b) => a < b) and every at in group {
    0 <= at < fates.size
      and fates[at] is :dropped
      and @log[at].is_plausible()
      and @depth <= @log[at].change.steps.size
  }
}

spec fn Spot.has_inside(self, group: [Int]) -> Bool {
  every at in group { not @plan([]).is_own(at) }
}

spec fn changes_only(group: [Int], before: [Fate], after: [Fate]) -> Bool {
  after.size == before.size
    and every at in 0..after.size { group.has(at) or after[at] == before[at] }
}

// Whether the group's first change is sent in some form, if it's an add that may have made its
// list.
spec fn sends_first_add(plan: Plan, group: [Int]) -> Bool {
  first = first_after(group, -1) else return true
  not plan.is_own(first)
    or plan.action(first) is not :add(_)
    or plan.is_repeat(first)
    or plan.fate(first) is not :dropped
}

proof fn same_group(deeper: [Int], plan: Plan, group: [Int]) {
  require group.strictly_sorted((a, b) => a < b), deeper.strictly_sorted((a, b) => a < b)
  require every at in deeper {
    group.has(at) and at > plan.last_removal(group) and not plan.is_own(at)
  }

  require every at in group {
    at <= plan.last_removal(group) or plan.is_own(at) or deeper.has(at)
  }

  claim deeper == plan.live_inside(group)

  same_members_sorted(deeper, plan.live_inside(group), (a, b) => a < b)
}

// Whether the changes that matter are kept from the last removal on, and no others are.
spec fn keeps_live(plan: Plan, group: [Int]) -> Bool {
  every at in group {
    if at <= plan.last_removal(group) {
      plan.is_idle(at)
    } else {
      plan.fate(at) is :kept or (plan.is_repeat(at) and plan.is_idle(at))
    }
  }
}

proof fn placed_is_safe(unplaced: Plan, plan: Plan, group: [Int], before: Value?, stays: Bool) {
  spec removal = plan.last_removal(group)
  spec first = first_after(group, removal) else -1

  require keeps_live(unplaced, group), identical(plan, Plan { ..unplaced, fates: plan.fates })
  require not stays or removal < 0 or before is none or first >= 0
  require every at in group {
    plan.fate(at)
      == if removal < 0 or before is none or at != (if stays { first } else { removal }) {
        unplaced.fate(at)
      } else if stays {
        :put_in_place
      } else {
        :kept
      }
  }

  claim plan.writes_all(group, before, stays) and plan.writes_all(group, before, true)
  claim if stays { not plan.is_moved(group) } else { not plan.is_left_in_place(group, before) }
}

// Whether one field or entry of this spot has safe fates, which agree with `unmoved`.
spec fn Spot.has_decided(
  self,
  inner: [Int],
  step: Step,
  fates: [Fate],
  unmoved: Set<Text>?,
) -> Bool {
  plan = @plan(fates).deeper()
  before = inside(@before, step)
  plan.is_safe(inner, before, inside(@after, step), step.key is not none)
    and sends_first_add(plan, inner)
    and (step.key is none
      or not plan.is_left_in_place(inner, before)
      or unmoved?.has(step.name) == true)
    and (step.key is none or not plan.is_moved(inner) or unmoved?.has(step.name) == false)
}

spec fn Spot.is_settled(
  self,
  group: [Int],
  name: Text,
  fates: [Fate],
  unmoved: Set<Text>?,
) -> Bool {
  opaque
  inner = @plan(fates).named(group, name)
  @has_decided(inner, @plan(fates).step(inner.first() else 0), fates, unmoved)
}

// Whether the names are those of a run at the start of the new list, that's in the old one's order.
spec fn is_unmoved(names: Set<Text>, before: Value?, after: Value?, key: ListKey) -> Bool {
  opaque
  (some(:list(was)), some(:list(now))) = (before, after) else return true
  not all_named(was, key) or not has_own_keys(now, key) or is_old_run(names, was, now, key)
}

spec fn is_old_run(names: Set<Text>, was: [Value], now: [Value], key: ListKey) -> Bool {
  every name: Text {
    if names.has(name) {
      not has_twice(was, key, name) and every other: Text {
        if is_ahead(now, key, other, name) { names.has(other) and is_ahead(was, key, other, name) }
      }
    }
  }
}

spec fn Spot.is_run(self, group: [Int], unmoved: Set<Text>?) -> Bool {
  names = unmoved else return true
  any at in group {
    @plan([]).step(at).key is some(key) and is_unmoved(names, @before, @after, key)
  }
}

proof fn stays_settled(
  spot: Spot,
  group: [Int],
  name: Text,
  earlier: [Fate],
  fates: [Fate],
  known: Set<Text>?,
  unmoved: Set<Text>?,
) {
  spec inner = spot.plan(fates).named(group, name)

  require spot.is_settled(group, name, earlier, known), known is none or identical(unmoved, known)
  require every at in inner { earlier.get(at) == fates.get(at) }

  claim spot.is_settled(group, name, fates, unmoved)

  step = spot.plan(fates).step(inner.first() else 0)
  still_safe(
    spot.plan(earlier).deeper(),
    spot.plan(fates).deeper(),
    inner,
    inside(spot.before, step),
    inside(spot.after, step),
    step.key is not none,
  )
}

proof fn all_settled(spot: Spot, group: [Int], fates: [Fate], unmoved: Set<Text>?) {
  spec plan = spot.plan(fates)

  require every at in group { 0 <= at < spot.log.size and spot.depth < plan.steps(at).size }
  require every at in group { spot.is_settled(group, plan.step(at).name, fates, unmoved) }
  require spot.is_run(group, unmoved)

  claim plan.is_safe_inside(group, spot.before, spot.after)

  if first_after(group, -1) is some(first) {
    key = plan.step(first).key
    prove spot.is_settled(group, plan.step(first).name, fates, unmoved)
    prove first_after(plan.named(group, plan.step(first).name), -1) == first
    if plan.has_one_key(group, key) {
      prove every name: Text {
        plan.named(group, name).is_empty()
          or spot.has_decided(plan.named(group, name), Step { name, key }, fates, unmoved)
      } by {
        if plan.named(group, name).first() is some(at) {
          prove group.has(at) and plan.step(at) == Step { name, key }
        }
      }

      prove every at in group {
        step = Step { name: plan.step(at).name, key }
        plan.deeper().is_safe(
          plan.named(group, step.name),
          inside(spot.before, step),
          inside(spot.after, step),
          key is not none,
        ) and plan.keeps_its_place(group, step, spot.before, spot.after)
      } by {
        step = Step { name: plan.step(at).name, key }
        prove spot.has_decided(plan.named(group, step.name), step, fates, unmoved)
        prove every other: Text {
          if key is not none and unmoved?.has(other) == true {
            not plan.deeper().is_moved(plan.named(group, other))
          }
        }

        prove if key is some(by) and unmoved is some(names) {
          is_unmoved(names, spot.before, spot.after, by)
        }
      }
    }
  }
}

// Whether each name that's there just once has its position, and each of the others has none.
spec fn is_index(positions: Map<Str, Int?>, entries: [Member]) -> Bool {
  (every entry in entries { positions.has(entry.name) }) and every name: Text {
    if positions.get(name) is some(some(position)) {
      0 <= position < entries.size
        and every at, entry in entries { (entry.name == name) == (at == position) }
    }
  }
}

spec fn old_position(positions: Map<Str, Int?>, entry: Member) -> Int {
  if positions.get(entry.name) is some(some(position)) { position } else { -1 }
}

spec fn is_in_old_order(run: [Member], positions: Map<Str, Int?>, bound: Int) -> Bool {
  every at, entry in run {
    0 <= old_position(positions, entry) < bound and every earlier in 0..at {
      old_position(positions, run[earlier]) < old_position(positions, entry)
    }
  }
}

spec fn are_members(members: [Member], entries: [Value], key: ListKey) -> Bool {
  members.size == entries.size
    and every at, entry in entries { is_named(entry, key, members[at].name) }
}

proof fn run_is_unmoved(
  names: Set<Text>,
  was: [Value],
  now: [Value],
  key: ListKey,
  old_members: [Member],
  new_members: [Member],
  positions: Map<Str, Int?>,
  count: Int,
  bound: Int,
) {
  require are_members(old_members, was, key),
    are_members(new_members, now, key),
    0 <= count <= now.size
  require is_index(positions, old_members), is_in_old_order(new_members[..count], positions, bound)
  require every name: Text {
    names.has(name) == any at in 0..count { new_members[at].name == name }
  }

  claim is_old_run(names, was, now, key)

  prove every at in 0..count {
    name = new_members[at].name
    position(now, key, name) <= at
      and position(was, key, name) == old_position(positions, new_members[at])
      and not has_twice(was, key, name)
  } by {
    name = new_members[at].name
    place = old_position(positions, new_members[at])
    prove old_members[place].name == name

    only_once(was, key, new_members[at].name, old_position(positions, new_members[at]))
  }

  prove every at in 0..count {
    every other: Text {
      if is_ahead(now, key, other, new_members[at].name) {
        names.has(other) and is_ahead(was, key, other, new_members[at].name)
      }
    }
  } by {
    prove new_members[position(now, key, other)].name == other
  }
}

proof fn only_once(entries: [Value], key: ListKey, name: Text, place: Int) {
  require every at, entry in entries { at == place or not is_named(entry, key, name) }
  claim not has_twice(entries, key, name)
  decreases entries.size

  if entries.size > 0 { only_once(entries[..entries.size - 1], key, name, place) }
}
