// Values of the types that a Shape describes.
import json

pub type Value =
  | basic(Text)  // A conversion moves this text, and never looks inside it.
  | record(Map<Text, Value>)
  | case(Text, Value)
  | optional(Value?)

// What a case that holds nothing holds.
pub fn Value.unit() -> Value { :record(Map()) }

// Makes a record. It panics if a name is given twice, since one of the values would be lost.
pub fn Value.of_fields(take fields: List<(Text, Value)>) -> Value {
  count = fields.size
  members = Map.of_pairs(fields)
  if members.size != count { panic("two fields have the same name") }
  :record(members)
}

pub Value is Shown {
  fn text(self) -> Text {
    match self {
      :basic(text) => json.quote(text)
      :record(fields) if fields.is_empty() => "\{}"
      :record(fields) => "\{ {fields.map((name, field) => "{name}: {field}").join(", ")} }"
      :case(name, :record(fields)) if fields.is_empty() => name
      :case(name, content) => "{name}({content})"
      :optional(some(content)) => "some({content})"
      :optional(none) => "none"
    }
  }
}
