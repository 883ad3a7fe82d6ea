// Chooses the fields that `keep_whole` treats as basic.
import ./given_places { number_places }
import ./groups { Both, Side }
import ./hint { Hint }
import ./links { SidedPart }
import ./names { shared_names }
import ./outline { Kind, Outline }
import ./shape { Place }

// Two parts have the same class if their types are alike. A part's class is larger than that of any
// part inside it. This goes by names and never by keys, since a kept value isn't respelled.
type Class = Size

// The places of the fields that are kept.
pub fn kept_places(outlines: Both<Outline>, hints: [Hint]) -> Both<Set<Place>> {
  var known = Map<(Kind, List<(Text, Class)>), Class>()
  classes = Both {
    left: classify(outlines.left, edit known),
    right: classify(outlines.right, edit known),
  }

  effects = HintEffects(outlines, classes, hints)
  shared = shared_names(outlines)
  var places = Both { left: Set<Place>(), right: Set<Place>() }
  var ruled_out = copy effects.ruled_out
  ruled_out.extend(
    changed_in_place(outlines, classes).filter(field => not effects.pairs.has(field))
  )

  // Partners are of one class, so going from the outside in settles whether each is inside a kept
  // field before that's asked.
  for alike in candidates(outlines, classes) {
    fields = alike.filter(field => not ruled_out.has(field))
    for SidedPart { side, id } in with_partners(outlines, fields, effects.pairs, shared) {
      outline = outlines.on(side)
      edit own = if side is :left { places.left } else { places.right }
      own.add(outline.place(id))
      for inner in id + 1..outline.parts[id].end { ruled_out.add(SidedPart { side, id: inner }) }
    }
  }

  places
}

fn classify(outline: Outline, edit known: Map<(Kind, List<(Text, Class)>), Class>) -> List<Class> {
  claim result.size == outline.parts.size

  var classes = List.filled(outline.parts.size, Class(0))
  for id, part in reverse outline.parts {
    members = part.children.map((name, child) => (copy name, classes[child]))
    classes[id] = known.get_or_insert((copy part.kind, members.sorted()), known.size)
  }

  classes
}

spec fn has_each_part(classes: Both<List<Class>>, outlines: Both<Outline>) -> Bool {
  classes.left.size == outlines.left.parts.size and classes.right.size == outlines.right.parts.size
}

spec fn are_parts(fields: [SidedPart], outlines: Both<Outline>) -> Bool {
  every field in fields { field.id < outlines.on(field.side).parts.size }
}

// What the hints say about keeping. A place that doesn't exist says nothing, since its hint will be
// refused.
data HintEffects { ruled_out: Set<SidedPart>, pairs: Map<SidedPart, List<SidedPart>> }

fn HintEffects.new(
  outlines: Both<Outline>,
  classes: Both<List<Class>>,
  hints: [Hint],
) -> HintEffects {
  proved require has_each_part(classes, outlines)

  var effects = HintEffects { ruled_out: Set(), pairs: Map() }
  for hint in hints {
    match hint {
      :case(left, right) => {
        for place in left { effects.rule_out_around(outlines, :left, place) }
        for place in right { effects.rule_out_around(outlines, :right, place) }
      }
      :field(left_place, right_place) => {
        effects.rule_out_around(outlines, :left, left_place)
        effects.rule_out_around(outlines, :right, right_place)
        left = outlines.left.find(left_place) else continue
        right = outlines.right.find(right_place) else continue
        (from, to) = (SidedPart { side: :left, id: left }, SidedPart { side: :right, id: right })
        if classes.left[left] == classes.right[right]
            and outlines.left.parts[left].role is :field
            and outlines.right.parts[right].role is :field {
          effects.pairs.get_or_insert(from, []).push(to)
          effects.pairs.get_or_insert(to, []).push(from)
        } else {
          effects.ruled_out.extend([from, to])
        }
      }
    }
  }

  effects
}

// Rules out all that a place is inside.
fn HintEffects.rule_out_around(edit self, outlines: Both<Outline>, side: Side, place: Place) {
  outline = outlines.on(side)
  id = outline.find(place) else return
  for step in outline.route(id) {
    @ruled_out.add(SidedPart { side, id: outline.parts[step].parent })
  }
}

// The fields that the other type has in the same place, but with no alike one there. Keeping one
// would send it to an alike field somewhere else, and not to the one that's most likely its own.
fn changed_in_place(outlines: Both<Outline>, classes: Both<List<Class>>) -> List<SidedPart> {
  proved require has_each_part(classes, outlines)

  var known = Map<(Size, Text), Size>()
  places = Both {
    left: number_places(outlines.left, edit known),
    right: number_places(outlines.right, edit known),
  }

  var changed = List<SidedPart>()
  for side in [Side.left, :right] {
    var filled = Set<Size>(), held = Set<(Size, Class)>()
    for id, part in outlines.on(side.other()).parts {
      if part.role is not :field { continue }
      place = places.on(side.other())[id]
      filled.add(place)
      held.add((place, classes.on(side.other())[id]))
    }

    for id, part in outlines.on(side).parts {
      place = places.on(side)[id]
      if part.role is :field and filled.has(place) and not held.has((place, classes.on(side)[id])) {
        changed.push(SidedPart { side, id })
      }
    }
  }

  changed
}

// The optional and variant fields that have values, by class, with the largest class first.
fn candidates(outlines: Both<Outline>, classes: Both<List<Class>>) -> List<List<SidedPart>> {
  proved require has_each_part(classes, outlines)
  claim every fields in result { are_parts(fields, outlines) }

  var by_class = Map<Class, List<SidedPart>>()
  for side in [Side.left, :right] {
    invariant every _, fields in by_class { are_parts(fields, outlines) }

    for id, part in outlines.on(side).parts {
      if part.role is :field and part.kind is :optional | :variant and part.has_values {
        by_class.get_or_insert(classes.on(side)[id], []).push(SidedPart { side, id })
      }
    }
  }

  by_class.keys().sorted().reversed().map(class => copy by_class[class])
}

// Those of some alike fields that have a partner among them.
fn with_partners(
  outlines: Both<Outline>,
  fields: [SidedPart],
  hinted: Map<SidedPart, List<SidedPart>>,
  shared: Set<Text>,
) -> List<SidedPart> {
  proved require are_parts(fields, outlines)
  claim are_parts(result, outlines)

  present = Set.of(fields)
  names = Set.of(fields.map(field => (field.side, shared_name(outlines, field, shared))))
  fields.filter(field => {
    names.has((field.side.other(), shared_name(outlines, field, shared)))
      or (hinted.get(field) is some(others) and others.any(other => present.has(other)))
  })
}

// A field's key, or none if it looks renamed, since no field of the other type has that name.
fn shared_name(outlines: Both<Outline>, field: SidedPart, shared: Set<Text>) -> Text? {
  proved require field.id < outlines.on(field.side).parts.size

  key = outlines.on(field.side).parts[field.id].key
  if shared.has(key) { key } else { none }
}
