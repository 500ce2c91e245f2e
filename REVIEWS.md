# Reviews

## 2027-01-07, at 041c197
One bug, about speed. I found no wrong value and no panic.

### Bug: undoing a batch that added many fields to a record takes minutes
**Input.** Select one item, `{}`, with no limits or keyed lists. Apply one batch of
`Edit.put(["k{at}"], Value.of(at))` for each `at` in `0..n`, and then call `undo()`.

**Right answer.** A fraction of a second. README.md says "Undo and redo take about as long as their
batch did", and test/large.stet already applies a batch of 100,000 puts, though it doesn't undo it.

**What it did.** The values are right, but twice the fields take four times as long to undo. These
times are from `stet build`.

| Items | Fields put | `apply` | `undo` | `redo` |
|-|-|-|-|-|
| 1 | 20,000 | 0.01 s | 0.9 s | 0.003 s |
| 1 | 100,000 | 0.08 s | 28 s | 0.03 s |
| 1 | 200,000 | 0.14 s | 124 s | 0.05 s |
| 12 | 20,000 | 0.14 s | 10 s | not timed |

Applying the undo's patches to the originals takes as long again: another 10 s for the last row. Two
other calls are slow on a wide record too:
- One batch that removes all 100,000 fields of a record takes 23 s. Its undo takes 0.02 s, and its
  redo 24 s. README.md warns of such a cost only for lists.
- After a batch of 20,000 puts into a record, a batch that sets that record whole joins the same
  gesture. The two take 0.86 s, and 0.008 s with no name.

### For the owner to decide
I tried each of these. None is counted as a bug, since a ticket or NOTES.md allows it, but each can
cost a user some work.
1. **Undo can delete an entry that someone else added.** Select `{"effects":[]}`, and add
   `{"id":"glow","blur":1}`. The original has gained `{"id":"glow","blur":9}` by then, and the patch
   rightly keeps it. Undo removes it, though my add did nothing there, and redo brings blur 1.
2. **A gesture that makes a list can lose other people's entries, by how its edits are split.** On
   `{}`, add "a" to tags. In a second batch under that name, remove tags and add "b". Undo's patch turns
   `{"tags":["b","x"]}` into `{}`, and redo's turns `{"tags":["x"]}` into `{"tags":["b"]}`. The same
   three edits in one batch, or in three under one name, keep "x" both ways. README.md says that a list
   made by adding stays if it has other entries. But the second batch did remove the whole list.
3. **A drag that ends where it began discards what was waiting to be redone.** Nudge x twice, undo, and
   then nudge by 5 and by -5 under one name. There's now nothing to redo, and the next undo changes
   nothing. The open question in NOTES.md mentions only the empty undo.
4. **Undo overwrites a change that a gesture built on.** With x at 0, nudge by 1. Someone sets x to 50,
   the item is selected again, and the same gesture nudges by 1. Undo gives 0, and the 50 is gone.
5. **Deselecting an item gets undo past its lock.** Nudge x, and select the item again with x locked.
   Undo is refused. Deselect it, and undo returns a patch that changes x. A caller has to check the
   patches for items that aren't selected.

### What I tried
- 200,000 drawn gestures of up to 26 batches, on nested keyed lists of up to six entries, half of them
  with drawn limits. After every batch, undo and redo were exact and never refused, the undo was empty
  just if the item was as it began, and nudging a field again didn't grow the patches.
- 200,000 more, in which someone else edits the item between batches. None panicked, and undo and then
  redo kept the number that the latest batch had last written.
- 200,000 more, against the same edits in one batch, with both steps' patches applied to changed
  originals. 527 differed. I read 16 of them. In those, an edit had repeated what an added entry came
  with, or an entry had been removed and brought back. The gesture left that out, as NOTES.md allows.
- Numbers at the limit of 1,000 digits, -0, the extremes of F64 and u64, and infinity through `of` and
  `decode`. Patches that hold a value 99 levels deep, through JSON.
- A released importer with tuple ids, and with the keys "", "*", "a.b", 7 and "7", and both spellings
  of é. The demo.
- Times for long drags, for reordering 20,000 layers, and for a gesture that visits 200,000 items.
