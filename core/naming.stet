// When two names of fields or cases count as the same.

pub type Naming = exact | any_style

// Two names count as the same if they have the same key.
pub fn Naming.key(self, name: Str) -> Text {
  match self {
    :exact => name
    :any_style => name.replace("_", "").replace("-", "").lower_ascii()
  }
}
