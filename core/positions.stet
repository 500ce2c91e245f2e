// The positions in a list of this size. Code that walks down a patch groups these, and not copies
// of its changes.
pub fn positions(size: Size) -> List<Int> { List.filled_by(size, at => at) }
