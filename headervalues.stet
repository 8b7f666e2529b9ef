// Reads header values as typed items, lists or dictionaries, according to a declared shape, and
// writes each back in one canonical spelling.

pub module

import ./src/values

pub type Thousandths = values.Thousandths

pub type Value = values.Value
pub type Integer = values.Integer
pub type Fractional = values.Fractional
pub type Token = values.Token
pub type Printable = values.Printable
