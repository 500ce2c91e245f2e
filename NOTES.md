# Notes

## Open questions
SPEC.md is silent on these. Each has the answer that the package gives today.
- **Does setting a field that only some items have give it to the rest?** No. Setting a corner
  radius shouldn't give one to an ellipse. A separate edit, `put`, gives a field to all.
- **What if an item is already outside its limits when it's selected?** It can be selected and
  edited. An edit is refused only if it breaks a limit that held, or makes a broken one worse. So a
  label that's too long can be replaced by another as long. The alternative is to refuse any change
  to such a field that doesn't mend it.
- **Are two lists with the same entries in different orders shared?** No. The list is mixed, since
  order matters for effects or layers, and each of its entries is shared.
- **Should a patch notice that what it writes has changed in the original since?** It doesn't. It
  writes the nudged number and not the amount, and a `set` writes its whole record or list. It carries no limits, so adding a
  tag can overfill a list that has grown. The alternative is for a patch to carry the old values and
  the limits, and fail with a `Conflict`.
- **Should `decode` fail if it would drop a field?** It doesn't, so a `put` of a field that the
  caller's type lacks shows in the view and is lost in their own value. Failing would catch that, but
  would stop callers from decoding just a part of a value.
- **Should JSON with half of a surrogate pair be refused?** It isn't. `Value.parse` reads `"\ud800"`
  as U+FFFD, so that text changes even if no edit touches it. Refusing it would leave the item
  impossible to edit.

## Rules that must always hold
1. A field that I didn't touch keeps its own value in every item, even if it's mixed.
2. I see the same view whatever order I selected the items in.
3. An edit that would break any item's limits changes no item, and names every offender.
4. The view tells the truth about what's selected now. A field is shared only if every item has
   that value, and no item's field is left out.
5. Applying an item's patch to my original gives just what the view shows for that item.
6. Adding an entry never replaces or alters one that my original already has under that key.
7. If my edits leave a field as it was, and don't replace or remove what holds it, the patch keeps
   whatever my original has there. An item that ends as it began gets an empty patch.

## Other rules
- Only the result of a batch of edits has to meet the limits, and not each edit on the way.
- A value outside its limit counts as no worse if a number has moved toward the limit, or a size
  hasn't moved away from it. Under any other rule it has to stay as it is, or be mended.
- An absent field meets every rule but `required`, and can't be added under `locked`. Null is a
  value: it meets `required`, and isn't a number to nudge or to compare with a limit.
- Removing or replacing what holds a required or locked field breaks that limit. An entry that a
  `"*"` matches can be removed with its required fields, but not with a locked one.
- A text's size is its count of code points.
- In a limit or a problem, an entry of a list with no key is named by its position, from 0.
- A key is a text or a number, and 7 is the same key as "7". An item is refused by `select` if an entry
  of a keyed list has no key, or two have the same one. So is an edit that would leave it that way.
- Two entries may have the same key partway through a batch, or in an original that has changed since
  it was selected. Removing that key removes both. Any other change goes to the first.
- If a list with bad keys is inside another, the outer one is named.
- An entry's key can't be edited. Remove the entry, and add another.
- If several `KeyedList`s fit a list, the first gives its key.
- `add` puts its entry last, and makes the list if it's missing or null. Neither `add` nor `put` makes
  the records that lead to a path: an item without them is left alone.
- An edit that changes nothing in an item adds nothing to its patch.
- An entry that's removed and added again has moved, which is a change, unless all that ends up ahead
  of it was ahead of it before, in that order. A record's field has no place, so one that's removed
  and put back with its old value is as it was.
- Adding an entry and removing it again leaves an empty list in an item that had none. The patch then
  makes that list, if it's still missing or null, and leaves the entry alone.
- An item that can't take one edit of a batch is reported for that edit alone. Otherwise it's
  reported for every limit that it breaks, with each problem, meaning a path and a reason, given once.
- A patch fails if the record or list that it writes into is gone, even if one of the other kind is
  there instead. But if the item had no list when an entry was added, the patch makes one, or adds
  to the one that the original has by then.
- The view lists a record's fields by name. It lists a keyed list's entries in an order that agrees
  with every item's, if there is one, and breaks ties by key. Even if there isn't, an entry stays
  below any that's ahead of it in every item that has it. An empty selection has no view.
- A number has at most 1,000 digits on each side of its point, so that `1e999999999` can't fill
  memory. -0 is 0.
- `Value.parse`, `Value.of` and `decode` keep the JSON library's limits, such as 100 levels of nesting.
