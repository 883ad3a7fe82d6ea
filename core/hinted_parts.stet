// Describes what's inside the parts that field hints name, so that the two parts of a hint can be
// compared wherever each is in its type.
import ./groups { Both, Fact, Mark, Marker }
import ./links { Link }
import ./outline { Outline, PartId }
import ./pitfalls/nested_cases { Repeats, repeated_cases }

// `marks` has an item for the part and for each part inside it, which say what those are without
// mentioning where the hinted part is.
pub data HintedPart { id: PartId, end: PartId, marks: List<List<Mark>>, has_choices: Bool }

pub spec fn are_parts_of(links: Map<Size, Link>, outlines: Both<Outline>) -> Bool {
  every _, link in links {
    link.left < outlines.left.parts.size and link.right < outlines.right.parts.size
  }
}

// The key of each Map is the hint's index.
pub fn describe_all(
  outlines: Both<Outline>,
  links: Map<Size, Link>,
) -> Map<Size, Both<HintedPart>> {
  proved require are_parts_of(links, outlines)
  claim if links.is_empty() { result.is_empty() }

  var hinted = Map<Size, Both<HintedPart>>(), marker = Marker()
  if links.is_empty() { return hinted }
  repeats = Both { left: repeated_cases(outlines.left), right: repeated_cases(outlines.right) }
  for index, link in links {
    by_level = has_outer_case(outlines.left, link.left, repeats.left)
      or has_outer_case(outlines.right, link.right, repeats.right)
    hinted[index] = Both {
      left: describe(outlines.left, link.left, index, repeats.left, by_level, edit marker),
      right: describe(outlines.right, link.right, index, repeats.right, by_level, edit marker),
    }
  }

  hinted
}

fn has_outer_case(outline: Outline, top: PartId, repeats: Map<PartId, Repeats>) -> Bool {
  proved require top < outline.parts.size

  for id in top + 1..outline.parts[top].end {
    if repeats.get(id) is some(case) and case.is_outer { return true }
  }

  false
}

// If either of a hint's parts has an outer case, its place could be that of its inner namesake in
// the other part. So with `by_level`, two choices only match if they have as many levels of
// namesakes.
fn describe(
  outline: Outline,
  top: PartId,
  index: Size,
  repeats: Map<PartId, Repeats>,
  by_level: Bool,
  edit marker: Marker,
) -> HintedPart {
  proved require top < outline.parts.size

  var marks = List<List<Mark>>(), has_choices = false
  for id in top..outline.parts[top].end {
    part = outline.parts[id]
    var facts = List<Fact>()
    if part.basic_type() is some(name) { facts.push(Fact { words: ["type {index}", name] }) }
    if part.is_choice() and id != top {
      levels = if by_level and repeats.get(id) is some(case) { case.levels } else { 0 }
      var words: List<Text> = ["choice {index} over {levels}"]
      for step in outline.route(id) {
        if step > top { words.push(outline.parts[step].key) }
      }

      facts.push(Fact { words })
      has_choices = true
    }

    marks.push(marker.mark_all(facts))
  }

  HintedPart { id: top, end: outline.parts[top].end, marks, has_choices }
}
