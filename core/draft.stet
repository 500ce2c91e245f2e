// Works out what a batch of edits means for one item: its new value and its patch, or its problems.
part specs/draft

import ./edits {
  Edit, after_edits, carry_out, effect_of, is_reached_by, is_result, is_true_of, repeated,
  with_edit,
}
import ./limits { Limit }
import ./net { Cause, Logged, changes_made, fates_of, patch_of }
import ./patch { Patch, replay, replayed }
import ./paths { KeyedList, Step, is_well_keyed, part_at, paths_fork, route, steps_fork }
import ./problems {
  Problem, checks_agree, has_no_problems, keeps_limits, lists_problems, problems_of, still_passes,
}
import ./proofs/plans { Plan }
import ./proofs/replays { is_true_log, patch_fits, patch_is_right, still_true }
import ./ranks { may_remove_field }
import ./value { Value, alike, alike_in_turn }

// An item as some edits would leave it. If there are problems, the rest is unfinished.
pub data Draft {
  value: Value,
  // What the edits have asked for, until that's made into the patch.
  log: List<Logged> = [],
  patch: Patch = Patch {},
  // For each edit, whether this item had anywhere to take it.
  reached: List<Bool> = [],
  problems: List<Problem> = [],
}

// Each edit sees the result of those before it, and only the last result has to meet the limits.
pub fn draft_of(original: Value, limits: [Limit], lists: [KeyedList], edits: [Edit]) -> Draft {
  claim explains(result.problems, original, limits, lists, edits)
  claim if result.problems.is_empty() {
    is_outcome(result, original, lists, edits)
      and keeps_limits(original, result.value, limits, lists)
      and is_well_keyed(result.value, lists)
  }

  var draft = unchecked_draft(original, lists, edits)
  if not draft.problems.is_empty() { return draft }

  spec edited = draft.value

  draft.problems = draft.check(original, limits, lists)
  if not draft.problems.is_empty() { return draft }

  // These make `finish` valid.
  prove is_true_log(draft.log, original, lists)
    and is_well_keyed(edited, lists)
    and identical(replayed(original, changes_made(draft.log)), some(edited))
  draft.finish(original, proof_only(lists))
  proof still_passes(draft.value, edited, original, limits, lists)
  draft
}

// Stops at the first edit that the item can't take.
fn unchecked_draft(original: Value, lists: [KeyedList], edits: [Edit]) -> Draft {
  claim if result.problems.is_empty() {
    identical(after_edits(original, lists, edits), some(result.value))
      and identical(replayed(original, changes_made(result.log)), some(result.value))
      and is_true_log(result.log, original, lists)
      and stays_on_target(result, original, lists, edits)
      and tells_reach(result.reached, original, lists, edits)
  } else {
    after_edits(original, lists, edits) is none
      and blames_an_edit(result.problems, original, lists, edits)
  }

  var draft = Draft { value: original }
  for at, each_edit in edits {
    invariant draft.problems.is_empty()
    invariant draft.reached.size == at
      and every n in 0..at { draft.reached[n] == is_reached_by(original, lists, edits, n) }
    invariant identical(after_edits(original, lists, edits[..at]), some(draft.value))
    invariant identical(replayed(original, changes_made(draft.log)), some(draft.value))
    invariant is_true_log(draft.log, original, lists)
    invariant stays_on_target(draft, original, lists, edits)

    effect = effect_of(each_edit, draft.value, lists)
    draft.reached.push(effect is not :missed)
    if effect is :unchanged and at > 0 and repeated(each_edit, draft.value, lists) is some(change) {
      proof still_true(draft.log, Logged { change, cause: :repeat }, original, lists)
      draft.log.push(Logged { change, cause: :repeat })
    }

    cause: Cause = if each_edit is :nudge(_, _) { :nudge } else { :other }
    proof if effect is :change(change) {
      still_true(draft.log, Logged { change, cause }, original, lists)
    }

    if carry_out(effect, edit draft.value) is some(reason) {
      problem = Problem { path: each_edit.path(), reason }
      prove after_edits(original, lists, edits[..at + 1]) is none
      prove stops_at(edits[at], edits[..at], original, lists, problem)
      draft.problems.push(problem)
      return draft
    }

    if take effect is :change(change) { draft.log.push(Logged { change, cause }) }
  }

  draft
}

// Returns what's wrong with the edited item, in the order of its fields.
fn Draft.check(self, original: Value, limits: [Limit], lists: [KeyedList]) -> List<Problem> {
  claim if identical(replayed(original, changes_made(@log)), some(@value)) {
    lists_problems(result, limits, lists, original, @value)
  }

  if not @log.any(logged => may_remove_field(logged.change.steps, logged.change.action)) {
    return problems_of(@value, original, limits, lists)
  }

  // Removing a field leaves the others out of order. Mending that takes a copy of the item, so it's
  // only done if there's something to list.
  if has_no_problems(@value, original, limits, lists) { return [] }

  spec is_valid = identical(replayed(original, changes_made(@log)), some(@value))

  as_made = patch_of(@log, @log.map(logged => logged.fate_alone()))
  in_order = replay(original, as_made) catch _ {
    // `draft_of` only calls this when it's valid, so a refusal can't end in the panic.
    prove not is_valid
    panic("these changes were just made")
  }

  proof if is_valid { checks_agree(in_order, @value, original, limits, lists) }
  problems_of(in_order, original, limits, lists)
}

// Turns the log into the patch.
fn Draft.finish(edit self, original: Value, lists: ProofOnly<[KeyedList]>) {
  spec is_valid = is_true_log(old @log, original, lists)
    and identical(replayed(original, changes_made(old @log)), some(old @value))
    and is_well_keyed(old @value, lists)

  claim identical(@reached, old @reached) and identical(@problems, old @problems)
  claim if is_valid { identical(@value, old @value) or alike(@value, old @value) }
  claim every change in @patch.changes {
    any logged in old @log { logged.change.steps == change.steps }
  }

  claim if identical(replayed(original, changes_made(old @log)), some(old @value)) {
    @patch.gives(original, @value)
  }

  claim identical(@value, old @value) or every other: List<Step> {
    if @patch.avoids(other) { identical(part_at(@value, other), part_at(original, other)) }
  }

  fates = fates_of(@log, original, @value)
  spec plan = Plan { log: @log, fates }
  is_as_made = every at, logged in @log { fates[at] == logged.fate_alone() }
  @patch = patch_of(replace(edit @log, []), fates)
  if is_as_made and not @patch.may_remove_fields() { return }

  // The item takes the patched value, so that even the order of its fields is the original's.
  proof if is_valid { patch_fits(plan, original, @value, lists, plan.log.size) }
  patched = replay(original, @patch) catch _ {
    // `draft_of` only calls this when it's valid, so this proves that the patch always fits.
    prove not is_valid
    panic("a patch fits its own item")
  }

  proof if is_valid and replayed(original, @patch.changes) is some(written) {
    patch_is_right(plan, original, @value, written, lists)
    alike_in_turn(patched, written, @value)
  }

  @value = patched
}
