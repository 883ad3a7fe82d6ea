// Decides whether two nonrecursive types hold the same information, and builds converters in both
// directions. README.md is the guide.

pub module

import scan
import ./core/flat
import ./core/notation
import ./core/shape
import ./core/value

pub type Shape = shape.Shape
pub type Place = shape.Place
pub type Value = value.Value
pub type Misfit = flat.Misfit
pub type Problem = flat.Problem

// Reads a description such as `{ id: Id, note: Text?, paid: <card: Number | cash> }`.
pub fn parse(text: Str) -> Shape fails scan.ParseError { notation.parse(text) }
