// When the fates of a batch's changes are safe. This doesn't say which of the safe ones is chosen.
import ../net { Fate, Logged }
import ../patch { Action }
import ../paths { ListKey, Step, has_own_keys }
import ../value { Value, fields_alike }
import ./writes { entries_of, has_name, has_twice, inside, is_ahead, all_named }

// A batch's changes and their fates, as seen from a field whose path has `depth` names. A group is
// the positions of some of the changes that are at or inside that field.
pub spec data Plan { log: [Logged], fates: [Fate], depth: Int = 0 }

pub spec fn Plan.deeper(self) -> Plan { Plan { ..self, depth: @depth + 1 } }

pub spec fn Plan.steps(self, at: Int) -> [Step] {
  if @log.get(at) is some(logged) { logged.change.steps } else { [] }
}

// The steps that lead on from this field.
pub spec fn Plan.rest(self, at: Int) -> [Step] {
  if 0 <= @depth <= @steps(at).size { @steps(at)[@depth..] } else { [] }
}

pub spec fn Plan.step(self, at: Int) -> Step { @steps(at).get(@depth) else Step { name: "" } }

pub spec fn Plan.action(self, at: Int) -> Action { @log.get(at)?.change.action else :make_list }

pub spec fn Plan.fate(self, at: Int) -> Fate { @fates.get(at) else :dropped }

pub spec fn Plan.is_own(self, at: Int) -> Bool { @steps(at).size == @depth }

pub spec fn Plan.is_repeat(self, at: Int) -> Bool { @log.get(at)?.cause == :repeat }

pub spec fn Plan.is_removal(self, at: Int) -> Bool { @is_own(at) and @action(at) is :remove }

// Whether the patch leaves this field alone for that change.
pub spec fn Plan.is_idle(self, at: Int) -> Bool {
  @fate(at) is :dropped or (@fate(at) is :only_list and @is_own(at) and @action(at) is :add(_))
}

// The position of the last change that removes this field, or else -1.
pub spec fn Plan.last_removal(self, group: [Int]) -> Int { last_removal_in(@log, @depth, group) }

spec fn last_removal_in(log: [Logged], depth: Int, group: [Int]) -> Int {
  opaque

  spec plan = Plan { log, fates: [], depth }

  claim result == -1 or (result >= 0 and group.has(result) and plan.is_removal(result))
  claim every at in group { at <= result or not plan.is_removal(at) }

  decreases group.size

  last = group.last() else return -1
  earlier = last_removal_in(log, depth, group[..group.size - 1])
  is_removal = Plan { log, fates: [], depth }.is_removal(last)
  if is_removal { max(earlier, last) } else { earlier }
}

// The first position in the group that's after `bound`.
pub spec fn first_after(group: [Int], bound: Int) -> Int? {
  opaque

  claim if result is some(first) { first > bound and group.has(first) }
  claim every at in group { at <= bound or (result is some(first) and first <= at) }
  decreases group.size

  last = try group.last()
  earlier = first_after(group[..group.size - 1], bound)
  if last > bound { min(earlier else last, last) } else { earlier }
}

pub spec fn Plan.named(self, group: [Int], name: Text) -> [Int] {
  group.filter(at => @step(at).name == name)
}

// The changes inside this field that come after its last removal.
pub spec fn Plan.live_inside(self, group: [Int]) -> [Int] {
  group.filter(at => at > @last_removal(group) and not @is_own(at))
}

// The entry that this field is added as, after its last removal.
pub spec fn Plan.added(self, group: [Int], before: Value?) -> Value? {
  first = try first_after(group, @last_removal(group))
  if before is none and @is_own(first) and @action(first) is :append(entry) | :add(entry) {
    entry
  } else {
    none
  }
}

pub spec fn longest(log: [Logged]) -> Int {
  opaque

  claim result >= 0 and every logged in log { logged.change.steps.size <= result }
  decreases log.size

  last = log.last() else return 0
  max(longest(log[..log.size - 1]), last.change.steps.size)
}

// Whether the fates are safe for all of the changes at or inside a field that went from `before` to
// `after`. The patch may write nothing, or all that's left of them, or it may look further inside.
pub spec fn Plan.is_safe(
  self,
  group: [Int],
  before: Value?,
  after: Value?,
  is_entry: Bool,
) -> Bool {
  opaque

  decreases (longest(@log) - @depth, 1)

  @writes_nothing(group, before, after)
    or @writes_all(group, before, is_entry)
    or (@writes_inside(group, before)
      and @is_safe_inside(@live_inside(group), @added(group, before) else before, after))
}

pub spec fn Plan.writes_nothing(self, group: [Int], before: Value?, after: Value?) -> Bool {
  fields_alike(before, after) and every at in group { @is_idle(at) }
}

pub spec fn Plan.writes_all(self, group: [Int], before: Value?, is_entry: Bool) -> Bool {
  removal = @last_removal(group)
  first = first_after(group, removal)
  is_put_in_place = @is_left_in_place(group, before)
  (not is_put_in_place or (is_entry and first is some(at) and @fate(at) is :put_in_place))
    and every at in group {
      if at < removal {
        @is_idle(at)
      } else if at == removal {
        @is_idle(at) or @fate(at) is :kept
      } else {
        (is_put_in_place and first == at) or @fate(at) is :kept or (@is_repeat(at) and @is_idle(at))
      }
    }
}

pub spec fn Plan.writes_inside(self, group: [Int], before: Value?) -> Bool {
  removal = @last_removal(group)
  (removal < 0 or before is none) and every at in group {
    if at <= removal {
      @is_idle(at)
    } else if @is_own(at) {
      (@fate(at) is :kept and @action(at) is not :put(_)) or (@is_repeat(at) and @is_idle(at))
    } else {
      true
    }
  }
}

// Whether the batch removed what this field had, and the patch doesn't.
pub spec fn Plan.is_left_in_place(self, group: [Int], before: Value?) -> Bool {
  before is not none and @last_removal(group) >= 0 and @fate(@last_removal(group)) is not :kept
}

// Whether the patch removes this field and brings it back.
pub spec fn Plan.is_moved(self, group: [Int]) -> Bool {
  removal = @last_removal(group)
  removal >= 0 and @fate(removal) is :kept and first_after(group, removal) is not none
}

// The same for changes that are all inside a record or a list, and so go in by the same key.
pub spec fn Plan.is_safe_inside(self, group: [Int], before: Value?, after: Value?) -> Bool {
  opaque

  decreases (longest(@log) - @depth, 0)

  first = first_after(group, -1) else return true
  key = @step(first).key
  if @depth >= longest(@log) or not @makes_its_list(first) { return false }
  not @has_one_key(group, key) or every at in group {
    step = Step { name: @step(at).name, key }
    @deeper().is_safe(
      @named(group, step.name),
      inside(before, step),
      inside(after, step),
      key is not none,
    ) and @keeps_its_place(group, step, before, after)
  }
}

pub spec fn Plan.has_one_key(self, group: [Int], key: ListKey?) -> Bool {
  every at in group { @step(at).key == key }
}

// Whether the patch has this change in some form, if it may be the one that made its list.
pub spec fn Plan.makes_its_list(self, at: Int) -> Bool {
  not @deeper().is_own(at)
    or @action(at) is not :add(_)
    or @is_repeat(at)
    or @fate(at) is not :dropped
}

// An entry that's left in place has to be behind just entries that it was behind, and that stay
// too.
pub spec fn Plan.keeps_its_place(
  self,
  group: [Int],
  step: Step,
  before: Value?,
  after: Value?,
) -> Bool {
  key = step.key else return true
  (some(:list(was)), some(:list(now))) = (before, after) else return true
  if not all_named(was, key) or not has_own_keys(now, key) { return true }
  if not @deeper().is_left_in_place(@named(group, step.name), inside(before, step)) { return true }
  not has_twice(was, key, step.name) and every other: Text {
    if is_ahead(now, key, other, step.name) {
      is_ahead(was, key, other, step.name) and not @deeper().is_moved(@named(group, other))
    }
  }
}

pub spec fn Plan.agrees_on(self, other: Plan, group: [Int]) -> Bool {
  identical(@log, other.log)
    and @depth == other.depth
    and every at in group { @fate(at) == other.fate(at) }
}

// Only the group's own fates matter.
pub proof fn still_safe(
  plan: Plan,
  other: Plan,
  group: [Int],
  before: Value?,
  after: Value?,
  is_entry: Bool,
) {
  require plan.agrees_on(other, group), plan.is_safe(group, before, after, is_entry)
  claim other.is_safe(group, before, after, is_entry)
  decreases (longest(plan.log) - plan.depth, 1)

  live = plan.live_inside(group)
  start = plan.added(group, before) else before
  if plan.is_safe_inside(live, start, after) { still_safe_inside(plan, other, live, start, after) }
}

proof fn still_safe_inside(plan: Plan, other: Plan, group: [Int], before: Value?, after: Value?) {
  require plan.agrees_on(other, group), plan.is_safe_inside(group, before, after)
  claim other.is_safe_inside(group, before, after)
  decreases (longest(plan.log) - plan.depth, 0)

  if first_after(group, -1) is some(first) and plan.has_one_key(group, plan.step(first).key) {
    key = plan.step(first).key
    prove every name: Text { plan.named(group, name) == other.named(group, name) }
    prove every name: Text {
      plan.deeper().is_moved(plan.named(group, name))
        == other.deeper().is_moved(plan.named(group, name))
    }

    prove every at in group {
      step = Step { name: plan.step(at).name, key }
      other.deeper().is_safe(
        other.named(group, step.name),
        inside(before, step),
        inside(after, step),
        key is not none,
      ) and other.keeps_its_place(group, step, before, after)
    } by {
      step = Step { name: plan.step(at).name, key }
      still_safe(
        plan.deeper(),
        other.deeper(),
        plan.named(group, step.name),
        inside(before, step),
        inside(after, step),
        key is not none,
      )
    }
  }
}
