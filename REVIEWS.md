# Reviews

## 2027-01-07, at 041c197
One bug, about speed. I found no wrong value and no panic.

### Bug: undoing a batch that added many fields to a record takes minutes
**Input.** Select one item, `{}`, with no limits or keyed lists. Apply one batch of
`Edit.put(["k{at}"], Value.of(at))` for each `at` in `0..n`, and then call `undo()`.

**Right answer.** A fraction of a second. README.md says "Undo and redo take about as long as their
batch did", and test/large.stet already applies a batch of 100,000 puts, though it doesn't undo it.

**What it did.** The values are right, but twice the fields take four times as long to undo. These
times are from `stet build`.

| Items | Fields put | `apply` | `undo` | `redo` |
|-|-|-|-|-|
| 1 | 20,000 | 0.01 s | 0.9 s | 0.003 s |
| 1 | 100,000 | 0.08 s | 28 s | 0.03 s |
| 1 | 200,000 | 0.14 s | 124 s | 0.05 s |
| 12 | 20,000 | 0.14 s | 10 s | not timed |

Applying the undo's patches to the originals takes as long again: another 10 s for the last row. Two
other calls are slow on a wide record too:
- One batch that removes all 100,000 fields of a record takes 23 s. Its undo takes 0.02 s, and its
  redo 24 s. README.md warns of such a cost only for lists.
- After a batch of 20,000 puts into a record, a batch that sets that record whole joins the same
  gesture. The two take 0.86 s, and 0.008 s with no name.

### For the owner to decide
I tried each of these. None is counted as a bug, since a ticket or NOTES.md allows it, but each can
cost a user some work.
1. **Undo can delete an entry that someone else added.** Select `{"effects":[]}`, and add
   `{"id":"glow","blur":1}`. The original has gained `{"id":"glow","blur":9}` by then, and the patch
   rightly keeps it. Undo removes it, though my add did nothing there, and redo brings blur 1.
2. **A gesture that makes a list can lose other people's entries, by how its edits are split.** On
   `{}`, add "a" to tags. In a second batch under that name, remove tags and add "b". Undo's patch turns
   `{"tags":["b","x"]}` into `{}`, and redo's turns `{"tags":["x"]}` into `{"tags":["b"]}`. The same
   three edits in one batch, or in three under one name, keep "x" both ways. README.md says that a list
   made by adding stays if it has other entries. But the second batch did remove the whole list.
3. **A drag that ends where it began discards what was waiting to be redone.** Nudge x twice, undo, and
   then nudge by 5 and by -5 under one name. There's now nothing to redo, and the next undo changes
   nothing. The open question in NOTES.md mentions only the empty undo.
4. **Undo overwrites a change that a gesture built on.** With x at 0, nudge by 1. Someone sets x to 50,
   the item is selected again, and the same gesture nudges by 1. Undo gives 0, and the 50 is gone.
5. **Deselecting an item gets undo past its lock.** Nudge x, and select the item again with x locked.
   Undo is refused. Deselect it, and undo returns a patch that changes x. A caller has to check the
   patches for items that aren't selected.

### What I tried
- 200,000 drawn gestures of up to 26 batches, on nested keyed lists of up to six entries, half of them
  with drawn limits. After every batch, undo and redo were exact and never refused, the undo was empty
  just if the item was as it began, and nudging a field again didn't grow the patches.
- 200,000 more, in which someone else edits the item between batches. None panicked, and undo and then
  redo kept the number that the latest batch had last written.
- 200,000 more, against the same edits in one batch, with both steps' patches applied to changed
  originals. 527 differed. I read 16 of them. In those, an edit had repeated what an added entry came
  with, or an entry had been removed and brought back. The gesture left that out, as NOTES.md allows.
- Numbers at the limit of 1,000 digits, -0, the extremes of F64 and u64, and infinity through `of` and
  `decode`. Patches that hold a value 99 levels deep, through JSON.
- A released importer with tuple ids, and with the keys "", "*", "a.b", 7 and "7", and both spellings
  of é. The demo.
- Times for long drags, for reordering 20,000 layers, and for a gesture that visits 200,000 items.

## 2027-01-07, at d03d7d6
A second look, at what the review above left out. Two more bugs: a gesture that can't be redone, and an
undo that takes gigabytes. The bug above is still open. Times and sizes are from `stet build`.

### Bug: a gesture that adds an entry can be undone, and then never redone
It happens if the entry gains a record or a list during the gesture, and the gesture then edits inside
that. No second person is needed, since the defaults of the caller's own type do it.

**Input.** Key effects by "id". The program has these types. After every call it writes the patch back
as the demo does, and selects its shape again.

```stet
data Offset is Json { x: F64 = 0.0, y: F64 = 0.0 }
data Effect is Json { id: Text, offset: Offset = Offset {} }
data Shape is Json { x: F64 = 0.0, effects: List<Effect> }
```

1. Select `{"x":0,"effects":[]}`, and add `{"id":"shadow"}` to effects, under the name "g".
2. The shape is selected again as `{"x":0,"effects":[{"id":"shadow","offset":{"x":0,"y":0}}]}`.
3. Nudge effects.shadow.offset.x by 1 in each of three batches under "g".
4. Undo, which rightly leaves no effects. Then redo at once.

**Right answer.** The shadow is back, with offset.x at 3. The ticket says "One undo takes back all of its
batches, and one redo makes them again", and nothing has changed since the undo. The same program with
no gesture name gets the shadow back, by four redos. A gesture that uses `put` for the entry is redone
too, with what the entry had gained, as NOTES.md says of a record that's written whole.

**What it did.** Redo is refused: `0: effects.shadow.offset.x has no record or keyed list to hold it`.
It's refused each time, so any later steps that were undone can't be reached either. With the item
deselected, redo returns a patch, and applying that to the shape fails in the same way. So the gesture's
work is lost. Redo is also refused if the gesture moved the entry, by removing and adding it, or if the
entry gained a keyed list and the gesture added to that.

### Bug: one undo on a 2 MB item takes 5 GB
**Input.** Select one item, with n layers keyed by "id", each like `{"id":0,"blur":1,"font":"Missing"}`.
Its one limit is a `:one_of` at `["layers", "*", "font"]`, with the 1,500 choices "Font family 0" to
"Font family 1499". So the document uses a font that isn't installed. Set layers to `[]`, and undo.

**Right answer.** The layers come back in about the batch's time, as README.md says, and in memory that
goes with the item. With one choice in place of 1,500, the last row below takes 0.17 s and 159 MB.

**What it did.** The undo is accepted and its value is right, but it needs about 100 KB for each layer.

| Layers | `apply` | `undo` | Peak memory |
|-|-|-|-|
| 2,000 | 0.02 s | 0.2 s | 217 MB |
| 20,000 | 0.2 s | 1.7 s | 2.1 GB |
| 50,000 | 0.5 s | 4.4 s | 5.3 GB |

A refusal costs more still. One `set` that would give 20,000 layers a font outside the choices takes
3.4 s and 4.2 GB to refuse.

### For the owner to decide
I tried each of these. README.md, NOTES.md or a ticket allows them, but each can cost a user something.
1. **Reordering an entry overwrites other people's edits to it.** An entry is moved by removing it
   and adding it. Move `{"id":"a","blur":1}` last, while someone sets its blur to 9: the patch puts
   blur back to 1. Undoing the move also wipes out a blur that they set after it.
2. **An undo with nothing left to do blocks all the earlier ones.** On `{"x":0,"tags":[]}`, nudge x, and
   then add a tag. Someone removes tags, and the item is selected again. The tag is gone already, but undo
   is refused for `:no_place` each time, so the nudge can't be undone while the item is selected.
3. **`set` skips an optional field that's none.** `Value.of` leaves such a field out. With one shape's
   `radius: Int?` at none and another's at 4, setting radius to 8 is accepted and changes only the second.
   That suits the demo's icons, but not a field that's merely unset, which needs `put`.
4. **A patch can take an original past its limit, with no warning.** With at most 2 tags, add "b" to
   `["a"]`. The patch turns an original that has become `["a","x"]` into three tags.
5. **Nudging every entry of a long list is quadratic.** One batch that nudges each layer's blur takes 0.8 s
   for 5,000 layers, 3.8 s for 10,000 and 19 s for 20,000. The same for a record's 200,000 fields takes 0.6 s.

### What I tried
- About 210,000 drawn gestures, with outside edits drawn between their batches. I undid each, redid it
  and undid it again. None panicked, and undo's patches survived JSON. 51 redos were refused, all inside
  an entry that the gesture had added. One redo left out the last batch's removal, where someone had
  turned an added entry's list into a record.
- 1,851 of their undos were refused. In the five that I read, someone had taken away the record or list.
- In 288, the second undo differed from the first. In the five that I read, someone had removed a
  list that the gesture made from null, and redo and undo brought the null back, which is harmless.
- A caller that keeps its own types, with defaults, optionals, a Decimal, an F32, an i128 and a Map.
- Malformed patches, duplicate and odd keys, odd exponents, and values 94 to 101 levels deep.
- Times for views of 12 lists of 50,000 tags in clashing orders, of 20,000 short ones, and of a tree
  with 20 levels of keyed lists. Times for wide records through JSON, and for 50 wildcard limits.
