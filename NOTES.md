# Notes

## Open questions
SPEC.md is silent on these. Each has the answer that the package gives today.
- **Does setting a field that only some items have give it to the rest?** No. Setting a corner
  radius shouldn't give one to an ellipse. A separate edit, `put`, gives a field to all.
- **What if an item is already outside its limits when it's selected?** It can be selected and
  edited. An edit is refused only if it breaks a limit that held, or makes a broken one worse.
- **Are two lists with the same entries in different orders shared?** No. The list is mixed, since
  order matters for effects or layers, and each of its entries is shared.

## Rules that must always hold
1. A field that I didn't touch keeps its own value in every item, even if it's mixed.
2. I see the same view whatever order I selected the items in.
3. An edit that would break any item's limits changes no item, and names every offender.
4. The view tells the truth about what's selected now. A field is shared only if every item has
   that value, and no item's field is left out.
5. Applying an item's patch to my original gives just what the view shows for that item.
