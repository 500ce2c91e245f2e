# multiedit
This Stet package lets a program edit many nested values at once, as a properties panel does for twelve
selected shapes. It combines the values into one view, whose fields are shared, mixed or present in
only some. It turns edits to that view into a separate patch for each value, and it can undo them.

Add it with `stet add DIR acme/multiedit`, where DIR is this folder and `acme` is any scope you like.

## Editing a selection
Select your values, show the view, apply the user's edits, and then apply each patch to your original.

```stet
import acme/multiedit { Number, Selection, Value }

fn main() {
  card = Value.parse(`{"width": 100, "fill": "red"}`)
  icon = Value.parse(`{"width": 40, "fill": "red"}`)

  var selection = Selection<Text>.new()
  selection.select("card", card)
  selection.select("icon", icon)

  view = selection.view() else return
  Console.print("{view.at(["width"])?.status == :mixed}")  // true

  patches = selection.apply([:nudge(["width"], Number(5))])
  Console.print("{patches["card"].applied_to(card)}")  // {"width":105,"fill":"red"}
  Console.print("{patches["icon"].applied_to(icon)}")  // {"width":45,"fill":"red"}
}
```

`stet run demo/main.stet` shows a whole panel, for a program that keeps its own `Shape` type.

Two things often surprise callers:
- **`Value.of` leaves out an optional field that's none.** Since `:set` skips an item that lacks the
  field, use `:put` to give such a field a value.
- **Undo checks no limits for an item that isn't selected,** not even a lock, and neither does redo.
  They still return that item's patch, so select the item first if its limits matter.

### Values and paths
A `Value` is a null, a bool, a number, a text, a list or a record. `Value.parse` reads one from JSON.
`Value.of(x)` and `value.decode<T>()` convert your own `Json` types, and carry only what their JSON
does. So `decode` drops a field that your type doesn't have, and gives a removed one its default.
Numbers are exact decimals, so 0.1 nudged by 0.2 is 0.3.

A path is a list of names, such as `["effects", "shadow", "blur"]`. Each name is a record's field or
the key of a list's entry.

### The selection and its view
A selection keeps its own copy of each item. `select(id, value)` adds or replaces one, so call it again
if your original has changed elsewhere. `deselect(id)` and `clear()` remove items.

`view()` combines the items as they are now, so call it again after each change. It returns none if
nothing is selected, and otherwise a tree of `Field`s. Each has its `path`, its `children`, its `kind`,
a count of its `holders` and a `status`.

| Status | Meaning |
|-|-|
| `:shared(value)` | Every item has this value. |
| `:mixed` | Every item has the field, and they differ. |
| `:partial(value)` | Only some have it. The value is none if those differ. |

### Edits and patches
`apply(edits)` makes a batch of edits in order, and returns a `Patch` for every item.

| Edit | What it does |
|-|-|
| `:set(path, value)` | It sets the field in each item that has it. |
| `:put(path, value)` | It sets the field, and adds it to each item that has only the record or list around it. |
| `:nudge(path, amount)` | It adds to each item's own number. |
| `:add(path, entry)` | It adds a tag or another entry to each item's keyed list, unless its key is there. |
| `:remove(path)` | It removes a field or an entry. |

If any item can't take the batch, none changes, and `apply` fails with `:offenders`, which has each
one's id and problems. It fails with `:no_such_field` if an edit reaches no item.

A patch names only what the batch ends up changing, so your original keeps any changes to its other
fields. Where the patch does write, the later write wins, except that an `:add` keeps an entry that your
original has gained under that key. A patch can be sent as JSON.

## Keyed lists and limits
A `KeyedList` says that a list's entries are lined up by a key, which is either the entry `:itself` or
a field such as `:field("id")`. Any other list is compared and set as a whole. A `Limit` is a rule that
one item's field has to meet. In the `at` of both, `"*"` stands for any name.

```stet
import acme/multiedit { KeyedList, Limit, Selection, Value }

fn main() {
  icon = Value.parse(`{"tags": ["ui"]}`)
  var selection = Selection<Text>.new([KeyedList { at: ["tags"], key: :itself }])
  selection.select("icon", icon, [Limit { at: ["tags"], rule: :max_size(2) }])

  patches = selection.apply([:add(["tags"], :text("final"))])
  Console.print("{patches["icon"].applied_to(icon)}")  // {"tags":["ui","final"]}

  _ = selection.apply([:add(["tags"], :text("new"))]) catch refusal {
    Console.print("{refusal}")  // icon: tags must have a size of at most 2
  }
}
```

Each entry of a keyed list needs a key of its own. `select` refuses an item that breaks this, and
`apply` refuses a batch that would.

A limit's rule is `:at_least`, `:at_most`, `:whole_number`, `:min_size`, `:max_size`, `:one_of`,
`:kind`, `:required` or `:locked`. Only the result of a batch has to meet the limits. An item that's
outside a limit already can be selected and edited, and may stay there or come closer. Limits are
checked on the selection's copy, and a patch doesn't carry them, so it can overfill a list that has
grown in your original.

## Undo and redo
Each accepted batch that changes some item is one step. `undo()` takes back the latest step, and
`redo()` makes the last undone one again, until a new step discards it. Both return a patch for each
item that the step changed, selected or not, or none if there's no step to take. Selected items take
their patches at once, and you apply them to your originals as you do for `apply`.

A drag sends a batch on every frame. To make those one step, give them all the same `gesture` name.

```stet
import acme/multiedit { Number, Selection, Value }

fn main() {
  var icon = Value.parse(`{"width": 40}`)
  var selection = Selection<Text>.new()
  selection.select("icon", icon)

  for _ in 0..120 {
    frame = selection.apply([:nudge(["width"], Number.parse("-0.25"))], gesture: "drag 1")
    icon = frame["icon"].applied_to(icon)
  }

  undone = selection.undo() else return
  icon = undone["icon"].applied_to(icon)
  Console.print("{icon}")  // {"width":40}

  redone = selection.redo() else return
  icon = redone["icon"].applied_to(icon)
  Console.print("{icon}")  // {"width":10}
}
```

A batch joins the latest step if that was made under the same name, and no undo or redo has been
accepted since. So give each drag a name of its own, or two in a row will be one step. Any kind of edit
may join, on whatever is selected by then. A gesture that ends where it began cancels out, and
leaves no step.

`can_undo()` and `can_redo()` say whether there's a step, and `forget_history()` discards them all.
Selecting, deselecting and clearing leave them alone. The latest 100 steps are kept, and a whole gesture
counts as one. To keep another number, write `Selection<Text>.new(lists, history_size: 20)`.

Undo writes only where the step's patch wrote, and there the later write wins. For a step of one batch,
redo gives that batch's own patches.

| What the step did | What undo does |
|-|-|
| It changed a field or an entry, or removed a field. | It gives back the item's own old value. |
| It added a field or an entry. | It removes that, whatever it holds by then. |
| It made a list, by adding to it. | It removes the list or makes it null again, unless it has other entries by then. |
| It removed or moved an entry. | It puts the entry just after the nearest one that was ahead of it and is still there, or else first. |

Each selected item is held to the limits that it has now. If any would break one, or its patch doesn't
fit (`:no_place`), the call fails with `:offenders`, and neither the items nor the history change. But
mending a value can be undone: a limit that the item had when the step was made, other than a lock,
never stops undo from returning a field to just what it was.

NOTES.md has the finer rules, such as what happens when someone else edits an item during a gesture.
Older versions of this package may be unable to apply the patches of an undo, or of a gesture's redo.

## Time and memory
- A view or one edit takes time in step with the selection's size and the fields that its limits cover.
  That's under a millisecond for twelve small shapes, and about a second for 100,000. Each edit of a
  batch may search its list again, and a `:one_of` may compare a field with every choice.
- Each row of a view has its own copy of its path and its shared value, so deep nesting and very long
  names cost more.
- An accepted call needs memory in step with its items plus their limits, and a copy of the path of each
  field that's outside one. In a refusal, each problem has its own copy of its rule, and repeats it in
  the message. That's about 2.2 GB for 20,000 fields outside a `:one_of` of 1,500 short texts.
- A step holds its patches, the values that they replaced, and the keys that were ahead of any entries
  that it removed or moved, once for each list. It holds no copy of an item. Undo and redo take about as
  long as their batch did.
- Setting or nudging a field again doesn't make a gesture's step grow. A batch that joins takes extra
  time in step with what the step holds for its items, which is a few milliseconds once a gesture has
  removed 2,000 entries. Up to eight steps beyond the number kept stay in memory, in case gestures
  cancel out.

## What's proved
Stet's prover shows that the rules below hold for every input. The proofs about a selection are checked
with Int ids, and cover calls that return.

**Edits**
- A field that no edit is at, above or below keeps its value in every item, and in your original when
  you apply the patch. An `:add` is at just its one entry, so the list keeps its others.
- An accepted batch makes each edit once, in order, and each does to its own field what the table
  of edits says. The order of a record's fields may differ from what the edits would leave.
- Every item gets a patch. It fits the value that the item had, and turns it into exactly the value
  that the selection now holds.
- Even if a patch skips some edits, it gives what making them all in turn would, with each list's
  entries in the same order.
- An add in a patch leaves alone an entry that your original already has under that key, though the
  batch's later edits may change it. That each `:add` is sent as an add is only tested.
- An accepted batch breaks no limit in the values that the selection holds. A locked field is as it
  was. A field that met a rule still meets it, though a required one may go along with the entry that
  a `"*"` matched. A field that was outside a rule already may stay outside it, but no further.
- Each entry of a selected item's keyed lists always has a key of its own. `select` refuses just the
  items that break this, and names a list that does.

**Refusals**
- A refused batch changes nothing.
- The offenders are exactly the items that can't take the batch. Each is reported for the first edit
  that it can't take, with that edit's path and a reason that's true there, or else for a list that
  would have bad keys, or else for every limit that it would break, at every path, and no others.
  For `:key_changed`, it's only proved that the edit is at or inside a place declared as a keyed list.
- A batch with no offenders is accepted, unless one of its edits reaches no item. Then
  `:no_such_field` has that edit's path.

**Undo and redo**

These rules and those for gestures say which step is taken, and where it may write. They don't say
what an undo writes, or the redo of a joined step. So it's only tested that undo gives the old values
back, and that one undo or redo covers a whole gesture.
- If a history is kept, a batch with any patch that isn't empty becomes the step to undo, or joins it,
  and leaves none to redo, unless its gesture cancels out, as below. Any other batch leaves the history
  alone, as do selecting, deselecting and clearing.
- A new step has just the items whose patches aren't empty, and keeps those patches for redo.
- Undo and redo write only where their step's batches wrote. Your original keeps every field that none
  of those batches' patches is at, above or below.
- An accepted call returns the step's own patches, and that step is then the next to take the other
  way. Each selected item takes its patch, if it has one, and no item is selected or deselected.
- A call that's refused, or has no step to take, changes nothing.
- Each offender is a selected item whose patch doesn't fit, or would leave bad keys, or would break
  the limits that it's reported for.
- An accepted undo or redo leaves no selected item with bad keys or a broken lock, and a redo breaks
  no other limit either. A refusal names every item that stands in the way of that. For undo, the
  limits other than locks are only tested, and so is the exception for mended values.

**Gestures**
- A name has no part in whether a batch is accepted, or in any item's new value, patch or problems.
- A batch that changes something joins the step that the last such batch made or joined, if it has the
  same name, and no undo or redo has been accepted since. Otherwise it makes a new step. Which step it
  joins after a gesture has cancelled out is only tested.
- A joined step includes each item that the batch changed, and keeps what it held for the others.
- Joining adds no step, and leaves the earlier ones as they were. The oldest step only goes to make
  room for a new one. Undo takes off just the latest, so the others come next in turn.
- A step that a batch makes or joins is never kept with all of its patches empty. If a gesture's step
  goes, the steps to undo and to redo are just those from before it. It only goes if that batch changed
  each item that it had left changed, and no item that's new to it. That those items are then as they
  began is only tested. So is what comes back for a gesture that's joined again after a later one has
  cancelled out.

**The view**
- It has one row for each field that any item has, and no others, and `at` finds it by its path.
- A row's `holders`, `kind` and `status` are true of the values that the items have there. So it's
  shared only if every item has that value, and mixed only if they all have it and two differ.
- It depends only on which value each id has, and not on the order of selecting. Selecting or
  deselecting one item leaves the others as they were, and `clear` leaves none.

## What's only tested
The proofs share a few small jobs with the code, and so take them on trust: reading an entry's key,
finding one field or entry by its name, telling a value's kind, and adding, comparing and telling
whole numbers. They also take it that the package's own comparison of values agrees with `==`.

A patch is proved to do enough, but that it does no more is only tested. That covers leaving out
edits that cancel, the empty patch of an item that ends as it began, and keeping an `:add` apart from
later edits to its entry. That an offender has each problem just once is only tested too.

For the history, these are only tested as well:
- If nothing else has changed, undo is never refused.
- After several undos, all of those steps wait to be redone, in order. That's proved just for the one
  that was undone last.
- If nothing has changed since a gesture was undone, redo fits, and brings back what the undo took.
- `history_size` is the number of steps kept.
- A joined step's patches leave out what cancels, and don't grow when a field is written again.

To tell whether a field is just what it was without keeping a copy, undo compares SHA-256 digests.

Nothing is proved about where an edit puts an entry in its list, the order of a record's fields, of the
view's rows or of the offenders, or about messages, JSON, speed and memory. Nor is it proved when a
patch fits an original that has changed since, or that no call panics. A value that's built by hand,
many thousands of levels deep, can use up the stack.

These are tested by examples, and by comparing the package with slow, plain models on drawn inputs.

| Where | What it tests |
|-|-|
| tests/view.tests, edits.tests and limits.tests | They have examples of the view, the edits and the limits. |
| tests/model.tests and any_shape.tests | They compare those with models, on items of one shape and of any shape. |
| tests/patches_match_selection.tests and field_order.tests | They check what a patch gives, and the order of its fields. |
| tests/changed_originals.tests and races.tests | They apply patches to originals that someone else has edited. |
| tests/undo.tests and history.tests | They check undo and redo, by examples and against a model that keeps whole copies. |
| tests/gestures/ | It checks gestures that join, cancel out, are interrupted, or are split into batches in every way. |
| test/ | Its scripts release this page's examples, and measure time and memory on large inputs. |

The models and the tests' helpers are in tests/support/. `stet prove` checks the proofs, and
`stet test --scripts` runs all of the tests.
