# Notes

## Rules that must always hold
1. A field that I didn't touch keeps its own value in every item, even if it's mixed.
2. The view tells the truth about what's selected now, whatever order I selected it in. A field is
   shared only if every item has that value, and no item's field is left out.
3. An edit that would break any item's limits is refused. A refused edit, undo or redo changes nothing,
   and names every offender.
4. Applying an item's patch to my original gives just what the view shows for that item.
5. Adding an entry never replaces or alters one that my original already has under that key.
6. If a batch or a whole gesture leaves a field as it was, and doesn't replace or remove what holds it,
   its patch keeps whatever my original has there. An item that ends as it began gets an empty patch.
7. Undo and redo keep whatever my original has wherever the step didn't write.
8. If nothing else has changed, undo is never refused. It gives every item just what it had before the
   step, with its entries in their old order, however many batches have joined that step. The earlier
   steps are left to be undone in turn.
9. If nothing has changed since an undo, redo's patch fits, and brings back what the undo took of my
   work. If nothing changed before the undo either, each item gets just what it had after the step.
10. A gesture's name never changes what a batch does, or the patches that it returns.
11. A gesture that leaves nothing to undo or redo leaves my history as it found it.

## Other rules
These are the ones that neither SPEC.md nor README.md gives.

### Values and keys
- A number has at most 1,000 digits on each side of its point, so that `1e999999999` can't fill
  memory. -0 is 0.
- `Value.parse`, `Value.of` and `decode` keep the JSON library's limits, such as 100 levels of nesting.
  Half of a surrogate pair, as in `"\ud800"`, is read as U+FFFD, even in text that no edit touches.
- A key is a text or a number, and 7 is the same key as "7". If several `KeyedList`s fit a list, the
  first gives its key.
- An entry's key can't be edited. Remove the entry, and add another.
- Two entries may have the same key partway through a batch, or in an original that has changed since
  it was selected. Removing that key removes both. Any other change goes to the first.
- If a list with bad keys is inside another, the outer one is named.

### The view
- It lists a record's fields by name. It lists a keyed list's entries in an order that agrees with
  every item's, if there is one, and breaks ties by key. Even if there isn't, an entry stays below any
  that's ahead of it in every item that has it.
- The same entries in another order make a list mixed, though each entry is shared.

### Edits and limits
- `add` puts its entry last, and makes the list if it's missing or null. Neither `add` nor `put` makes
  the records that lead to a path: an item without them is left alone.
- A record's other fields keep their order when one is removed.
- An item may stay outside a limit if a number has moved toward the limit, or a size hasn't moved away
  from it. So a label that's too long may be replaced by another as long. Under any other rule the
  value has to stay as it is, or be mended.
- An absent field meets every rule but `required`, and can't be added under `locked`. Null is a
  value: it meets `required`, and isn't a number to nudge or to compare with a limit.
- Removing or replacing what holds a required or locked field breaks that limit. An entry that a
  `"*"` matches can be removed with its required fields, but not with a locked one.
- A text's size is its count of code points.
- In a limit or a problem, an entry of a list with no key is named by its position, from 0.
- An offender has each problem, meaning a path and a reason, once. Two `one_of`s with their choices in
  different orders are different reasons.

### Patches
- A patch doesn't check old values, since callers who round numbers on the way to their own types
  would get false conflicts. A nudge writes the number and not the amount, and a `set` writes its whole
  record or list.
- A patch fails if the record or list that it writes into is gone, even if one of the other kind is
  there instead. But if the item had no list when an entry was added, the patch makes one, or adds
  to the one that the original has by then.
- A patch behaves the same after a trip through JSON. One that an earlier version saved still applies,
  and where that holds an add as a put, it replaces an entry with that key.
- Removing what the batch itself added or put takes that back, so adding an entry, removing it and
  adding it again is just an add. But a list that the add made stays, even if it's empty, and the patch
  makes it if it's still missing or null.
- An entry that's removed and added again has moved, which is a change, unless all that ends up ahead
  of it was ahead of it before, in that order. A record's field has no place, so one that's removed
  and put back with its old value is as it was.
- If the original has gained an entry under a key that the batch adds, the batch's later edits to the
  added entry apply to the kept one, and rule 6 doesn't protect it from them. That includes a `set`,
  `put` or `add` that only repeats what the added entry came with, and the removal of a field that it
  came with. A `set` or `put` of the whole entry replaces it. Nudges that cancel out don't apply. If
  the kept entry lacks the record or list for an edit, the patch fails.

### Undo and redo
- Undo writes whole whatever its step's patch wrote whole. So a record or list that was set, and an entry
  that was moved, get all of their old value back, even if they've been changed or removed since.
- An entry that was replaced where it stood, and has been removed since, comes back last. So does a
  record's field that was removed.
- If the list has regained a key that the step removed outright, undo leaves that entry untouched where
  it is, and the next one that returns goes just after it.
- A list that a step made is one that its `add` made, even if the step had made and removed another there
  first. If it's missing or null by then, undo leaves it so, and isn't refused. A list that the step `put`
  is a field like any other. So is one that it added to after removing a field that the item had, even a
  null.
- An item whose patch doesn't fit is reported for the first change that doesn't, and for nothing else.
- Undo's exception for mended values needs a limit with the same `at` and an equal rule as one that the
  item had then. For a record or a list, all that it holds has to be as it was. In a joined step, it goes
  by what the field held when one of the batches first found it outside a limit, and by the limits that
  the item had then. Redo has no such exception.
- Forgetting the history keeps the number of steps to be kept.

### Gestures
- Names are compared exactly, and the empty text is a name like any other.
- A gesture isn't ended by a batch that's refused or changes nothing, by an undo or a redo that's refused
  or has no step to take, or by selecting, deselecting or clearing. Forgetting the history ends it.
- When a gesture cancels out, the history gets back the steps to redo and the oldest step that it had
  pushed out. The next batch meets that history as any batch would, so the gesture before can be joined
  again, and can cancel out too.
- At most eight pushed-out steps wait to come back, and one list of steps to redo. They go when a batch
  has no name, an undo or a redo is accepted, or the history is forgotten. A batch can't join a gesture
  whose pushed-out step has stopped waiting, and makes a new step.
- If someone else changes a field during a gesture, undo gives it what it had before the gesture's first
  write that hasn't cancelled out.
- If someone else takes away a record or a list that a gesture wrote inside, or brings back an entry that
  it removed, and the gesture then edits that again, the step forgets its earlier changes there.
- Redo brings back a record or a list that the gesture wrote whole, or an entry that it added or moved, as
  the gesture's last edit inside it left it. That includes what it had gained from elsewhere by then, such
  as the defaults of the caller's own type, and nothing that it gained later. Redo holds all of that to
  the item's limits.
- If the original has regained a key that the gesture added, it keeps its own entry, and takes only the
  gesture's edits. It takes even those that someone else overwrote meanwhile, by changes that are marked
  `if_found`, and are skipped unless their entry is there. But a field that a later batch brought back to
  what it held before the gesture first wrote it isn't written, even by a `set`.
