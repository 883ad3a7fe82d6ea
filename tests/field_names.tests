// Tries the rules for pairing fields by name on random records, against the model.
import shapes { Place, Shape, compare }
import ./helpers/maker { Maker, any_of }
import ./models/field_names { expected_pools, pool_text }

fn actual_pools(left: [Place], right: [Place]) -> List<Text> {
  lines = match compare(fields_at(left), fields_at(right)) {
    :same(plans) => plans.forward.rules()[0].moves.map(move => pool_text([move.from], [move.to]))
    :ambiguous(ties) => ties.map(tie => {
      if tie is :fields(from, to) { pool_text(from, to) } else { "{tie}" }
    })
    else => panic("they have as many fields of one type")
  }

  lines.sorted()
}

// A record with a field of type T at each of these places.
fn fields_at(places: [Place]) -> Shape {
  if places[0].is_empty() { return :basic("T") }
  var fields = Map<Text, Shape>()
  for place in places {
    inside = places.filter(each => each[0] == place[0]).map(each => copy each[1..])
    fields[place[0]] = fields_at(inside)
  }

  :record(fields)
}

// Each place has up to two groups, and then a field. The name c can be either.
fn random_places(edit maker: Maker, count: Int) -> List<Place> {
  var places = List<Place>()
  while places.size < count {
    var place: Place = []
    for _ in 0..maker.below(3) { place.push(any_of(edit maker, ["a", "b", "c"])) }
    place.push(any_of(edit maker, ["c", "x", "y", "z"]))
    is_taken = places.any(each => each.first_items(place.size) == place.first_items(each.size))
    if not is_taken { places.push(place) }
  }

  places
}

test "fields are paired just as the README's rules say" (seed: u64) {
  var maker = Maker(seed)
  for _ in 0..20 {
    count = 2 + maker.below(3)
    (left, right) = (random_places(edit maker, count), random_places(edit maker, count))
    expect actual_pools(left, right) == expected_pools(left, right)
  }
}
