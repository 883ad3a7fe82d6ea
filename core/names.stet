// The facts that names give about the parts of a type. Each name here is a part's key, so its
// spelling only counts as far as the caller wants it to.
import ./basis { Basis }
import ./given_places { given_names }
import ./groups { Both, Fact }
import ./names_spec { applies_to, are_shared, facts_of, in_shared_field, known_in, numbered }
import ./outline { Outline, PartId }

pub fn facts(basis: Basis, outline: Outline, id: PartId, shared: Set<Text>) -> List<Fact> {
  require id < outline.parts.size
  claim result == facts_of(basis, outline, id, shared)
  claim never panics

  if not applies(basis, outline, id, shared) { return [] }
  part = outline.parts[id]
  is_basic = basis.reads is :basics
  subject = if is_basic { id } else { part.parent }
  var words: List<Text> = match basis.words {
    :place => outline.keys_to(subject)
    :given_place => given_names(outline, subject)
    :each_name => return each_name(given_names(outline, subject))
    :own_name => own_name(outline, subject)
    :shared_names => field_names(outline, subject, shared)
    :nothing => []
  }

  if not is_basic { words.push(part.key) }
  [Fact { words }]
}

// Whether a clue has anything to say about a part.
fn applies(basis: Basis, outline: Outline, id: PartId, shared: Set<Text>) -> Bool {
  require id < outline.parts.size
  claim result == applies_to(basis, outline, id, shared)

  part = outline.parts[id]
  match basis.reads {
    :basics => part.kind is :basic(_)
    _ if not part.is_choice() => false
    :choices => true
    :shared_choices => is_in_shared_field(outline, id, shared)
    :other_choices => not is_in_shared_field(outline, id, shared)
    :presences => is_presence(part.key)
    :named_choices => not is_presence(part.key)
  }
}

// Whether a choice only says that something is there or not.
pub fn is_presence(name: Str) -> Bool { name == "none" or name == "some" }

// Whether both types have the name of the nearest field that a part is in.
fn is_in_shared_field(outline: Outline, id: PartId, shared: Set<Text>) -> Bool {
  require id < outline.parts.size
  claim result == in_shared_field(outline, id, shared)

  var at = id
  while at != 0 {
    if outline.parts[at].role is :field { return shared.has(outline.parts[at].key) }
    at = outline.parts[at].parent
  }

  false
}

// The names that both types give to a field.
pub fn shared_names(outlines: Both<Outline>) -> Set<Text> {
  claim are_shared(result, outlines.left) and are_shared(result, outlines.right)

  all_field_names(outlines.left).intersection(all_field_names(outlines.right))
}

pub fn own_name(outline: Outline, id: PartId) -> List<Text> {
  copy given_names(outline, id).last_items(1)
}

// A name that's repeated is a new fact each time, which tells `next.x` from `next.next.x`.
pub fn each_name(names: [Text]) -> List<Fact> {
  claim result == numbered(names)

  var seen = Map<Text, Int>(), facts = List<Fact>()
  for at, name in names {
    invariant every each: Text { (seen.get(each) else 0) == names[..at].count_of(each) }

    seen.increment(name)
    facts.push(Fact { words: [name], time: seen[name] })
  }

  facts
}

// The names of the fields on the way to a part that are among `known`, in alphabetical order.
pub fn field_names(outline: Outline, id: PartId, known: Set<Text>) -> List<Text> {
  require id < outline.parts.size
  claim result == known_in(outline, id, known).sorted()

  fields = outline.route(id)
    .filter(step => outline.parts[step].role is :field and known.has(outline.parts[step].key))
  names = fields.map(step => copy outline.parts[step].key)
  prove names == known_in(outline, id, known)
  names.sorted()
}

fn all_field_names(outline: Outline) -> Set<Text> {
  claim are_shared(result, outline)

  var all = Set<Text>()
  for part in outline.parts {
    if part.role is :field { all.add(part.key) }
  }

  all
}
