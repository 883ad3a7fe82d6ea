// A slow and obvious account of which fields `keep_whole` keeps, as README.md describes them.
// It calls nothing of the package's.
import shapes { Hint, Place, Shape }
import ../helpers/parts { Part, flipped, parts_of, replaced }
import ./styles { unstyled }
import ./values { samples }

// One type's parts, the other's, and hints that name this one's first. Every hinted place exists.
data View { own: List<Part>, other: List<Part>, hints: List<Hint>, ignore_style: Bool }

fn View.flipped(self) -> View {
  View { ..self, own: @other, other: @own, hints: flipped(@hints) }
}

fn is_inside(inner: Place, outer: Place) -> Bool {
  inner.size > outer.size and inner[..outer.size] == outer
}

fn View.have_one_name(self, field: Part, other: Part) -> Bool {
  (name, other_name) = (field.place[field.place.size - 1], other.place[other.place.size - 1])
  name == other_name or (@ignore_style and unstyled(name) == unstyled(other_name))
}

fn View.has_namesake(self, parts: [Part], field: Part) -> Bool {
  parts.any(part => part.is_field and @have_one_name(part, field))
}

fn View.is_kept(self, field: Part) -> Bool {
  field.is_field
    and field.shape is :optional(_) | :variant(_)
    and not samples(field.shape).is_empty()
    and not @is_ruled_out(field)
    and @other.any(partner => @are_partners(field, partner))
}

fn View.are_partners(self, field: Part, partner: Part) -> Bool {
  if not partner.is_field or partner.shape != field.shape { return false }
  is_renamed = not @has_namesake(@other, field) and not @has_namesake(@own, partner)
  is_hinted = @hints.has(:field(field.place, partner.place))
  (@have_one_name(field, partner) or is_hinted or is_renamed)
    and not @flipped().is_ruled_out(partner)
}

fn View.have_one_place(self, field: Part, other: Part) -> Bool {
  field.names == other.names
    or (@ignore_style and field.names.map(unstyled) == other.names.map(unstyled))
}

// The other type has a field in the same place, but no alike one there, and no hint overrules that.
fn View.is_changed_in_place(self, field: Part) -> Bool {
  fields = @other.filter(other => other.is_field)
  there = fields.filter(other => @have_one_place(field, other))
  not there.is_empty()
    and not there.any(other => other.shape == field.shape)
    and not fields.any(
      other => other.shape == field.shape and @hints.has(:field(field.place, other.place))
    )
}

fn View.is_ruled_out(self, field: Part) -> Bool {
  @own.any(outer => is_inside(field.place, outer.place) and @is_kept(outer))
    or @is_changed_in_place(field)
    or @hints.any(hint => match hint {
      :case(places, _) => places.any(place => is_inside(place, field.place))
      :field(place, to) => is_inside(place, field.place)
        or (place == field.place
          and not @other.any(
            part => part.place == to and part.is_field and part.shape == field.shape
          ))
    })
}

// The fields of `own` that are kept.
pub fn kept_fields(own: Shape, other: Shape, hints: [Hint], ignore_style: Bool) -> List<Part> {
  view = View { own: parts_of(own), other: parts_of(other), hints, ignore_style }
  view.own.filter(part => view.is_kept(part))
}

// The same type, with a basic one for each kept field, named as README.md says that it's shown.
pub fn with_basic_fields(take shape: Shape, kept: [Part]) -> Shape {
  for field in kept {
    shape = replaced(shape, field.place, :basic(written(field.shape)))
  }

  shape
}

fn written(shape: Shape) -> Text {
  match shape {
    :basic(name) => name
    :optional(inner) => "{written(inner)}?"
    :record(fields) if fields.is_empty() => `{}`
    :record(fields) => {
      texts = fields.keys().sorted().map(name => "{name}: {written(fields[name])}")
      "\{ {texts.join(", ")} }"
    }
    :variant(cases) => {
      texts = cases.keys().sorted().map(name => {
        if cases[name] == Shape.unit() { copy name } else { "{name}: {written(cases[name])}" }
      })

      "<{texts.join(" | ")}>"
    }
  }
}
