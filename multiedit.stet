// Presents several nested values as one form with shared and mixed fields, and turns edits to that
// form into a separate patch for each value.

pub module

import ./core/number

pub type Number = number.Number
pub type NumberError = number.NumberError
