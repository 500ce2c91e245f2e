# multiedit
A Stet package for editing many nested values at once, as a properties panel does for twelve
selected shapes. It combines them into one view, whose fields are shared, mixed or in only some, and
turns edits to that view into a separate patch for each value.

Add it with `stet add DIR acme/multiedit`, where DIR is this folder and `acme` is any scope you like.

```stet
import acme/multiedit { KeyedList, Limit, Number, Selection, Value }

fn main() {
  card = Value.parse(`{"width": 100, "fill": "red", "tags": ["ui"]}`)
  icon = Value.parse(`{"width": 40, "fill": "blue", "tags": []}`)

  var selection = Selection<Text>.new([KeyedList { at: ["tags"], key: :itself }])
  selection.select("card", card)
  selection.select("icon", icon, [Limit { at: ["width"], rule: :at_most(Number(48)) }])

  view = selection.view() else return
  Console.print("{view.at(["fill"])?.status == :mixed}")  // true

  patches = selection.apply([:nudge(["width"], Number(5)), :add(["tags"], :text("final"))])
  patched = patches["icon"].applied_to(icon)
  Console.print("{patched}")  // {"width":45,"fill":"blue","tags":["final"]}

  _ = selection.apply([:nudge(["width"], Number(5))]) catch refusal {
    Console.print("{refusal}")  // icon: width must be at most 48
  }

  undone = selection.undo() else return
  restored = undone["icon"].applied_to(patched)
  Console.print("{restored}")  // {"width":40,"fill":"blue","tags":[]}

  redone = selection.redo() else return
  Console.print("{redone["icon"].applied_to(restored) == patched}")  // true

  // A drag sends a batch on every frame. Under one name, they make one step.
  var dragged = patched
  for _ in 0..120 {
    frame = selection.apply([:nudge(["width"], Number.parse("-0.25"))], gesture: "drag 1")
    dragged = frame["icon"].applied_to(dragged)
  }

  Console.print("{dragged}")  // {"width":15,"fill":"blue","tags":["final"]}
  whole_drag = selection.undo() else return
  Console.print("{whole_drag["icon"].applied_to(dragged) == patched}")  // true
}
```

`stet run demo/main.stet` shows a whole panel, for a program that keeps its own `Shape` type.

## Values and paths
A `Value` is a null, bool, number, text, list or record. `Value.parse` reads one from JSON.
`Value.of(x)` and `value.decode<T>()` convert your own `Json` types, and carry only what their JSON
does. So `decode` drops a field that your type doesn't have, and gives a removed one its default.
Half of a surrogate pair, as in `"\ud800"`, is read as U+FFFD, even in text that no edit touches.
Numbers are exact decimals, so 0.1 nudged by 0.2 is 0.3.

A path is a list of names, such as `["effects", "shadow", "blur"]`, where each is a record's field or
the key of a list's entry. A `KeyedList` says what a list's key is: `:itself` or `:field("id")`. A
list with no key is compared and set as a whole. In the `at` of a `KeyedList` or a `Limit`, `"*"`
stands for any name.

## The selection and its view
`select(id, value, limits)` adds or replaces an item, and `deselect(id)` and `clear()` remove them.
`view()` combines the items as they are now, so call it again after each change. It returns a tree
of `Field`s, each with its `path`, its `children`, its `kind`, a count of its `holders` and a `status`:

| Status | Meaning |
|-|-|
| `:shared(value)` | Every item has this value. |
| `:mixed` | Every item has the field, and they differ. |
| `:partial(value)` | Only some have it. The value is none if those differ. |

## Edits
`apply(edits)` makes its edits in order, and returns a `Patch` for every item. A patch names only what
the batch ends up changing, so it keeps your original's changes to other fields, and edits that cancel
out write nothing. Where it does write, the later write wins, except that an `:add` keeps an entry that
your original has gained under that key. A patch can be sent as JSON. Limits are checked on the value
that was selected, so `select` an item again if it has changed elsewhere.

| Edit | What it does |
|-|-|
| `:set(path, value)` | Sets the field in each item that has it. |
| `:put(path, value)` | Sets it, and adds it to each item that has only the record or list around it. |
| `:nudge(path, amount)` | Adds to each item's own number. |
| `:add(path, entry)` | Adds a tag or another entry to each item's keyed list, unless its key is there. |
| `:remove(path)` | Removes a field or an entry. |

If any item can't take the edits, none changes, and `apply` fails with `:offenders`, which has each
one's id, and each of its problems once. It fails with `:no_such_field` if an edit reaches no item.

A limit's rule is `:at_least`, `:at_most`, `:whole_number`, `:min_size`, `:max_size`, `:one_of`,
`:kind`, `:required` or `:locked`.

A view or one edit takes time in step with the selection's size and the fields that its limits cover:
under a millisecond for twelve small shapes, and about a second for 100,000. Each edit of a batch may
search its list again. Each row of a view has its own copy of its path and its shared value, so deep
nesting and very long names cost more.

Each problem in a refusal has its own copy of its rule, so a refusal needs memory in step with its
problems times their rules' size. That's about 2.2 GB for 20,000 fields outside a `:one_of` of 1,500
short texts, and its message lists the choices for each of them too. A call that's accepted needs memory
in step with its items plus their limits, though it copies the path of each field that's outside one.
Checking a field against a `:one_of` may take a comparison with every choice.

## Undo and redo
Each accepted batch that changes some item is one step, unless it joins a gesture's, as below. `undo()`
takes back the latest, and `redo()` makes the last undone one again, until a new step discards it. Both
return a patch for each item that the step changed, selected or not, or none if there's no step to
take. Selected items take their patches at once. Apply each patch to your original, as you do for
`apply`. For a step of one batch, redo gives the batch's own.

`can_undo()` and `can_redo()` say whether there's a step, and `forget_history()` discards them all.
Selecting, deselecting and clearing leave them alone. The latest 100 are kept, unless you pass another
number, as in `Selection<Text>.new(lists, history_size: 0)`.

Undo writes only where the step's patch wrote, and there the later write wins.

| What the step did | What undo does |
|-|-|
| Changed a field or an entry, or removed a field | Gives it the item's own old value. |
| Added a field or an entry | Removes it, whatever it holds by then. |
| Made a list, by adding to it | Removes it or makes it null again, unless it has other entries by then. |
| Removed or moved an entry | Puts it just after the nearest one that was ahead of it and is still there, or else first. If the list has regained a key that was removed outright, that entry stays untouched. |

Each selected item is held to the limits that it has now. If any would break one, or its patch
doesn't fit (`:no_place`), the call fails with `:offenders`, and neither the items nor the history
change. But a limit that the item had when the step was made, other than a lock, never stops undo
from returning a field to just what it was. So mending a value can be undone.

A step holds its patches and the values that they replaced, and no copy of an item. One that removes
or moves entries also holds the keys that were ahead of them, once for each list. Undo and redo take
about as long as their batch did, even one that added or removed 100,000 fields of a record. The
fields that remain keep their order. Versions of this package that had no undo can't read all of its
patches.

## Gestures
To have one undo take back a whole drag, give each of its batches the same name, which may be any
text: `apply(edits, gesture: "drag 1")`. A batch joins the latest step if that was made under the same
name, and no undo or redo has been accepted since. Otherwise it makes a new step, as one with no name
always does. So give each drag a name of its own, or two in a row will be one step.

The name affects only the history. A batch that's refused or changes nothing leaves that alone, whatever
its name. Any kind of edit may join, on whatever is selected by then, so selecting, deselecting and
clearing don't end a gesture.

A joined step counts once toward the number kept. Undo and redo each return one patch for each item that
any of its batches changed. Setting or nudging a field again doesn't make the step or its patches grow.
They leave out a field that's dragged back to where it began, so an item's may even be empty.

Whenever they would all be empty, the history is just what it was before the gesture's step was made,
with the same steps to undo, including the oldest, and the same to redo. If the drag goes on, its next
batch meets that history as any batch would. So the steps that a gesture pushes out stay in memory until
a batch has no name, an undo or a redo is accepted, or the history is forgotten. That's at most one list
of steps to redo, and eight steps beyond the number kept. Only the latest eight gestures of a full
history can be joined again, as those after them cancel out.

Redo brings back an entry that the gesture added or moved just as its last edit inside that entry left
it, with whatever it had gained by then, such as the defaults of your own type. An original that has
regained an added key keeps its own entry, and takes only the gesture's edits. If one of those edits was
overwritten during the gesture, the patch has changes that are marked `if_found`, and are skipped unless
their entry is there. Versions of this package that lack that mark can't apply it.

A batch that joins also takes time in step with what the step holds for the items that it changes. A
frame of a drag takes about as long as a batch with no name, and one of a gesture that has removed 2,000
entries takes a few milliseconds.

## What's proved
The proofs about a selection are checked with Int ids, and cover calls that return.

**Edits**
- A field that no edit is at, above or below keeps its value in every item, and in your original when
  you apply the patch. An `:add` is at just its one entry, so the list keeps its others.
- An accepted batch makes each edit once, in order, and each does to its own field what the table
  above says. The order of a record's fields may differ from what the edits would leave.
- Every item gets a patch. It fits the value that the item had, and turns it into exactly the value
  that the selection now holds.
- Even if a patch skips some edits, it gives what making them all in turn would, with each list's
  entries in the same order.
- An add in a patch leaves alone an entry that your original already has under that key, though the
  batch's later edits may change it. That each `:add` is sent as an add is only tested.
- An accepted batch breaks no limit in the values that the selection holds. A locked field is as it
  was. A field that met a rule still meets it, though a required one may go along with the entry that
  a `"*"` matched. A field that was outside a rule already may stay outside it, but no further.
- Each entry of a selected item's keyed lists always has a key of its own. `select` refuses just the
  items that break this, and names a list that does.

**Refusals**
- A refused batch changes nothing.
- The offenders are exactly the items that can't take the batch. Each is reported for the first edit
  that it can't take, with that edit's path and a reason that's true there, or else for a list that
  would have bad keys, or else for every limit that it would break, at every path, and no others.
  For `:key_changed`, it's only proved that the edit is at or inside a place declared as a keyed list.
- A batch with no offenders is accepted, unless one of its edits reaches no item. Then
  `:no_such_field` has that edit's path.

**Undo and redo**

These rules and those for gestures say which step is taken, and where it may write. They don't say
what an undo writes, or the redo of a joined step. So it's only tested that undo gives the old values
back, and that one undo or redo covers a whole gesture.
- If a history is kept, a batch with any patch that isn't empty becomes the step to undo, or joins it,
  and leaves none to redo, unless its gesture cancels out, as below. Any other batch leaves the history
  alone, as do selecting, deselecting and clearing.
- A new step has just the items whose patches aren't empty, and keeps those patches for redo.
- Undo and redo write only where their step's batches wrote. Your original keeps every field that none
  of those batches' patches is at, above or below.
- An accepted call returns the step's own patches, and that step is then the next to take the other
  way. Each selected item takes its patch, if it has one, and no item is selected or deselected.
- A call that's refused, or has no step to take, changes nothing.
- Each offender is a selected item whose patch doesn't fit, or would leave bad keys, or would break
  the limits that it's reported for.
- An accepted undo or redo leaves no selected item with bad keys or a broken lock, and a redo breaks
  no other limit either. A refusal names every item that stands in the way of that. For undo, the
  limits other than locks are only tested, and so is the exception for mended values.

**Gestures**
- A name has no part in whether a batch is accepted, or in any item's new value, patch or problems.
- A batch that changes something joins the step that the last such batch made or joined, if it has the
  same name, and no undo or redo has been accepted since. Otherwise it makes a new step. Which step it
  joins after a gesture has cancelled out is only tested.
- A joined step includes each item that the batch changed, and keeps what it held for the others.
- Joining adds no step, and leaves the earlier ones as they were. The oldest step only goes to make
  room for a new one. Undo takes off just the latest, so the others come next in turn.
- A step that a batch makes or joins is never kept with all of its patches empty. If a gesture's step
  goes, the steps to undo and to redo are just those from before it. It only goes if that batch changed
  each item that it had left changed, and no item that's new to it. That those items are then as they
  began is only tested. So is what comes back for a gesture that's joined again after a later one has
  cancelled out.

**The view**
- It has one row for each field that any item has, and no others, and `at` finds it by its path.
- A row's `holders`, `kind` and `status` are true of the values that the items have there. So it's
  shared only if every item has that value, and mixed only if they all have it and two differ.
- It depends only on which value each id has, and not on the order of selecting. Selecting or
  deselecting one item leaves the others as they were, and `clear` leaves none.

## What's only tested
The proofs share a few small jobs with the code, and so take them on trust: reading an entry's key,
finding one field or entry by its name, telling a value's kind, and adding, comparing and telling
whole numbers. They also take it that the package's own comparison of values agrees with `==`.

A patch is proved to do enough, but that it does no more is only tested. That covers leaving out
edits that cancel, the empty patch of an item that ends as it began, and keeping an `:add` apart from
later edits to its entry. That an offender has each problem just once is only tested too.

For the history, these are only tested as well:
- If nothing else has changed, undo is never refused.
- After several undos, all of those steps wait to be redone, in order. That's proved just for the one
  that was undone last.
- If nothing has changed since a gesture was undone, redo fits, and brings back what the undo took.
- `history_size` is the number of steps kept.
- A joined step's patches leave out what cancels, and don't grow when a field is written again.

To tell whether a field is just what it was without keeping a copy, undo compares SHA-256 digests.

Nothing is proved about where an edit puts an entry in its list, the order of a record's fields, of the
view's rows or of the offenders, or about messages, JSON, speed and memory. Nor is it proved when a
patch fits an original that has changed since, or that no call panics. A value that's built by hand,
many thousands of levels deep, can use up the stack.

Examples test these, and so do two plain models. One has items of a fixed shape. The other, in
tests/plain.tests, has items of any shape with every edit and rule, and also applies each patch to an
original that someone else has edited. tests/races.tests uses it for two people who edit the same few
fields. tests/history.tests checks undo and redo against a third, which keeps whole copies, while
someone else edits the originals. Both of those try gestures too, and tests/meanwhile.tests compares
one that someone interrupts with its batches undone in turn. tests/redo.tests undoes and redoes such
gestures, and tests/splits.tests splits a few edits into batches in every way. tests/idle.tests checks
drags that cancel out against copies of the whole history. test/import.sh releases the example above
as a separate program, and the other scripts there run large selections, long batches, long gestures,
wide records and items with many limits, and measure memory.
