// When two names of fields or cases count as the same.

pub type Naming = exact | any_style

// Two names count as the same if they have the same key.
pub fn Naming.key(self, name: Str) -> Text {
  claim if self is :exact { result == name }
  claim if self is :any_style {
    result.bytes
      == name.bytes.filter(byte => byte != '_' and byte != '-').map(byte => byte.lower_ascii())
  }

  // Each replacement is a filter, and two filters make one.
  proof replacing_drops(name.bytes, '_')
  proof replacing_drops(name.replace("_", "").bytes, '-')
  proof dropping_both(name.bytes, '_', '-')
  match self {
    :exact => name
    :any_style => name.replace("_", "").replace("-", "").lower_ascii()
  }
}

proof fn replacing_drops(bytes: [u8], unwanted: u8) {
  claim bytes.replace([unwanted], []) == bytes.filter(byte => byte != unwanted)
  decreases bytes.size

  if bytes.find_bytes([unwanted]) is some(at) {
    replacing_drops(bytes[at + 1..], unwanted)
    prove bytes[..at].filter(byte => byte != unwanted) == bytes[..at]
  }
}

proof fn dropping_both(bytes: [u8], a: u8, b: u8) {
  claim bytes.filter(byte => byte != a).filter(byte => byte != b)
    == bytes.filter(byte => byte != a and byte != b)

  if bytes.size > 0 { dropping_both(bytes[..bytes.size - 1], a, b) }
}
