# Notes

## Open questions
- **How many gestures in a row should be able to cancel out, latest first, in a full history?** When one
  cancels out, the one before it can be joined again, and may cancel out too. Each brings back the step
  that it pushed out, so with no limit, a program that names every batch would keep all of its steps for
  good. Today at most eight steps wait like that. A batch can't join a gesture whose step has stopped
  waiting, and makes a new step, so rule 14 still holds.

## Rules that must always hold
1. A field that I didn't touch keeps its own value in every item, even if it's mixed.
2. I see the same view whatever order I selected the items in.
3. An edit that would break any item's limits changes no item, and names every offender.
4. The view tells the truth about what's selected now. A field is shared only if every item has
   that value, and no item's field is left out.
5. Applying an item's patch to my original gives just what the view shows for that item.
6. Adding an entry never replaces or alters one that my original already has under that key.
7. If my edits leave a field as it was, and don't replace or remove what holds it, the patch keeps
   whatever my original has there. An item that ends as it began gets an empty patch.
8. If nothing else has changed, undo is never refused and gives every item just what it had before the
   step, with its entries in their old order. Redo then gives just what it had after.
9. Undo and redo keep whatever my original has wherever the step didn't write.
10. A refused undo or redo changes nothing, and names every offender.
11. However many batches have joined a step, one undo takes them all back, and leaves the earlier steps
    to be undone in turn.
12. A gesture's name never changes what a batch does, or the patches that it returns.
13. If nothing has changed since I undid a gesture, redo's patch fits, and brings back what the undo took
    of my work.
14. A gesture that leaves nothing to undo or redo leaves my history as it found it.

## Other rules
- `set` skips the items that lack the field, so a corner radius isn't given to an ellipse. `put` gives
  a field to all.
- The same entries in another order make a list mixed, though each entry is shared.
- An item that's outside a limit can be selected and edited, and may stay there or come closer. So a
  label that's too long may be replaced by another as long.
- A patch doesn't check old values or carry limits, since callers who round numbers on the way to
  their own types would get false conflicts. At a field that was set, nudged or removed, the later
  write wins. A nudge writes the number and not the amount, a `set` writes its whole record or list,
  and an `add` can overfill a list that has grown.
- `decode` may drop a field that the caller's type lacks, and half of a surrogate pair is read as
  U+FFFD.
- Only the result of a batch of edits has to meet the limits, and not each edit on the way.
- A value outside its limit counts as no worse if a number has moved toward the limit, or a size
  hasn't moved away from it. Under any other rule it has to stay as it is, or be mended.
- An absent field meets every rule but `required`, and can't be added under `locked`. Null is a
  value: it meets `required`, and isn't a number to nudge or to compare with a limit.
- Removing or replacing what holds a required or locked field breaks that limit. An entry that a
  `"*"` matches can be removed with its required fields, but not with a locked one.
- A text's size is its count of code points.
- In a limit or a problem, an entry of a list with no key is named by its position, from 0.
- A key is a text or a number, and 7 is the same key as "7". An item is refused by `select` if an entry
  of a keyed list has no key, or two have the same one. So is an edit that would leave it that way.
- Two entries may have the same key partway through a batch, or in an original that has changed since
  it was selected. Removing that key removes both. Any other change goes to the first.
- If a list with bad keys is inside another, the outer one is named.
- An entry's key can't be edited. Remove the entry, and add another.
- If several `KeyedList`s fit a list, the first gives its key.
- `add` puts its entry last, and makes the list if it's missing or null. Neither `add` nor `put` makes
  the records that lead to a path: an item without them is left alone.
- An edit that changes nothing in an item adds nothing to its patch, except inside an added entry.
- If the original has gained an entry under a key that the batch adds, it keeps that entry, and the
  batch's later edits to the added one apply to it. A `set`, `put` or `add` does so even if it only
  repeats what the added entry came with, and a `set` or `put` of the whole entry replaces it. Nudges
  that cancel out don't apply. If the kept entry lacks the record or list for an edit, the patch fails.
- If a batch adds an entry and removes a field that it came with, an entry that the original has gained
  under that key loses the field too. That's an edit to the kept entry, so rule 7 doesn't protect it.
- Removing what the batch itself added or put takes that back, so adding an entry, removing it and
  adding it again is just an add.
- An entry that's removed and added again has moved, which is a change, unless all that ends up ahead
  of it was ahead of it before, in that order. A record's field has no place, so one that's removed
  and put back with its old value is as it was.
- Adding an entry and removing it again leaves an empty list in an item that had none. The patch then
  makes that list, if it's still missing or null, and leaves the entry alone.
- An item that can't take one edit of a batch is reported for that edit alone. Otherwise it's
  reported for every limit that it breaks, and has each problem, meaning a path and a reason, once.
  Two `one_of`s with their choices in different orders are different reasons.
- A patch fails if the record or list that it writes into is gone, even if one of the other kind is
  there instead. But if the item had no list when an entry was added, the patch makes one, or adds
  to the one that the original has by then.
- A patch behaves the same after a trip through JSON, and one that an earlier version saved still
  applies. Those hold some adds as puts, which still replace an entry with that key.
- The view lists a record's fields by name. It lists a keyed list's entries in an order that agrees
  with every item's, if there is one, and breaks ties by key. Even if there isn't, an entry stays
  below any that's ahead of it in every item that has it. An empty selection has no view.
- A number has at most 1,000 digits on each side of its point, so that `1e999999999` can't fill
  memory. -0 is 0.
- `Value.parse`, `Value.of` and `decode` keep the JSON library's limits, such as 100 levels of nesting.

## Undo and redo
- A step that removes or moves an entry may keep the keys of all the entries ahead of it, once for each
  list, since any of them may turn out to be the nearest that's still there.
- Undo writes whole whatever its step's patch wrote whole. So a record or list that was set, and an entry
  that was moved, get all of their old value back, even if they've been changed or removed since.
- An entry that was replaced where it stood, and has been removed since, comes back last. So does a
  record's field that was removed.
- An entry whose key was regained stays where it is, and the next one that returns goes just after it.
- A list that a step made is one that its `add` made, even if the step had made and removed another there
  first. A list that it `put` is a field like any other. So is one that it added to after removing a field
  that the item had, even a null.
- If the list that a step made is missing or null by then, undo leaves it so, and isn't refused.
- An item whose patch doesn't fit is reported for the first change that doesn't, and for nothing else.
- Undo lets a field return to just what it was under a limit with the same `at` and an equal rule as one
  that the item had then, other than a lock. For a record or a list, all that it holds has to be as it
  was. Redo has no such exception.
- Forgetting the history discards the steps to undo and those to redo, and keeps the number to be kept.

## Gestures
- Names are compared exactly, and the empty text is a name like any other.
- An undo or a redo that's refused, or has no step to take, doesn't end a gesture. Forgetting the
  history does. Once a later gesture has cancelled out, the one before it can be joined again.
- Rule 7 holds for a joined step as a whole. Its patches leave out what its batches have brought back to
  how it was, and an item that ends as it began gets an empty patch.
- If someone else changes a field during a gesture, undo gives it what it had before the gesture's first
  write that hasn't cancelled out.
- In a joined step, the exception for old faults goes by what a field held when one of the batches first
  found it outside a limit, and by the limits that the item had then.
- Inside an entry that a gesture added, a field that a later batch brings back to what it held before the
  gesture first wrote it isn't written, even by a `set`. So an entry that the original has gained under
  that key keeps its own.
- Such a kept entry takes an edit of the gesture's even if someone else overwrote that edit meanwhile.
- What an added or moved entry gains after the gesture's last edit inside it isn't brought back by redo.
  What it gained before that is, and redo holds that to the item's limits too.
- If a gesture writes a record or a list whole, and later edits inside it, redo writes it as that edit
  left it, with any change that someone else had made inside it by then.
- If someone else takes away a record or a list that a gesture wrote inside, or brings back an entry that
  it removed, and the gesture then edits that again, the step forgets its earlier changes there.
