// Presents several nested values as one form with shared and mixed fields, and turns edits to that
// form into a separate patch for each value.

pub module

import ./core/number
import ./core/paths
import ./core/value

pub type Value = value.Value
pub type Number = number.Number
pub type NumberError = number.NumberError
pub type ListKey = paths.ListKey
pub type KeyedList = paths.KeyedList
