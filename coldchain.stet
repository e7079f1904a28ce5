// A temperature log that shows whether anyone has edited it.

pub module

must be proved
must only panic explicitly

import ./key as keys

pub type Key = keys.Key
pub type WrongKeySize = keys.WrongKeySize
