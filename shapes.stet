// Decides whether two nonrecursive types hold the same information, and builds converters in both
// directions. README.md is the guide.

pub module

import scan
import ./core/notation
import ./core/shape

pub type Shape = shape.Shape

// Reads a description such as `{ id: Id, note: Text?, paid: <card: Number | cash> }`.
pub fn parse(text: Str) -> Shape fails scan.ParseError { notation.parse(text) }
