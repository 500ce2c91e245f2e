// Presents several nested values as one form with shared and mixed fields, and turns edits to that
// form into a separate patch for each value.

pub module

import ./core/number
import ./core/patch as patches
import ./core/paths
import ./core/value as values
import ./core/view

pub type Value = values.Value
pub type Kind = values.Kind
pub type Number = number.Number
pub type NumberError = number.NumberError
pub type ListKey = paths.ListKey
pub type KeyedList = paths.KeyedList
pub type Field = view.Field
pub type Status = view.Status
pub type Patch = patches.Patch
pub type Change = patches.Change
pub type Action = patches.Action
pub type Conflict = patches.Conflict
pub type Misfit = patches.Misfit
pub type Step = paths.Step

// The items being edited together, each under an id of the caller's choosing. It holds its own
// copy of each.
pub type Selection<Id: Key + Ordered + Copy + Owned> {
  lists: List<KeyedList>,
  items: Map<Id, Item>,
}

type Item { value: Value }

// In the keyed list at `path`, an entry has no key or two have the same one.
pub data BadKeys { path: List<Text> }

pub BadKeys is Shown {
  fn text(self) -> Text {
    "each entry of {paths.path_text(@path)} needs a key of its own"
  }
}

// `lists` says which lists are lined up by key. Any other list is compared and set as a whole.
pub fn Selection.new(take lists: List<KeyedList> = []) -> Selection<Id> {
  Selection { lists, items: Map() }
}

// Adds an item, or replaces the one with this id, as when it has been changed elsewhere.
pub fn Selection.select(edit self, take id: Id, take value: Value) fails BadKeys {
  if paths.find_bad_keys(value, @lists) is some(path) { fail BadKeys { path } }
  @items[id] = Item { value }
}

// Removes an item and returns its value, or none if it wasn't selected.
pub fn Selection.deselect(edit self, id: Id) -> ignorable Value? { @items.swap_remove(id)?.value }

pub fn Selection.clear(edit self) { @items.clear() }

pub fn Selection.size(self) -> Size { @items.size }

// Returns the ids in ascending order. Whatever lists the items goes by this, so that nothing
// depends on the order that they were selected in.
pub fn Selection.ids(self) -> List<Id> { @items.keys().sorted() }

pub fn Selection.value(self, id: Id) -> read Value? { @items.get(id)?.value }

// Returns the form for the items as they are now, or none if nothing is selected.
pub fn Selection.view(self) -> Field? {
  var in_order = List<read Value>()
  for id in @ids() { in_order.push(@items[id].value) }
  view.combine(in_order, @lists)
}
