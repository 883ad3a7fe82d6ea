// Compares two types within a size limit, either in full or with fields kept whole.
import ./expansion { Expansion }
import ./groups { Both }
import ./hint { BadHint, Hint }
import ./matching { match_up }
import ./naming { Naming }
import ./plan { unfold_plans }
import ./shape { Shape }
import ./size { expanded_size }
import ./stand_ins { fold_both }
import ./value_count { surely_differ }
import ./verdict { Sizes, Verdict }

pub fn in_full(
  left: Shape,
  right: Shape,
  hints: [Hint],
  limit: Size,
  allow_wandering: Bool,
  naming: Naming,
) -> Verdict fails BadHint {
  sizes = Sizes { limit, left: expanded_size(left), right: expanded_size(right) }
  if sizes.left > limit or sizes.right > limit { return :too_large(sizes) }
  sides = Both { left: Expansion(left, naming), right: Expansion(right, naming) }
  match_up(sides, hints, allow_wandering)
}

// Compares the folded types, and falls back on the full ones where that doesn't work out.
pub fn with_fields_kept(
  left: Shape,
  right: Shape,
  hints: [Hint],
  limit: Size,
  allow_wandering: Bool,
  naming: Naming,
) -> Verdict fails BadHint {
  folded = fold_both(left, right, hints, naming)
    else return in_full(left, right, hints, limit, allow_wandering, naming)
  fits_in_full = expanded_size(left) <= limit and expanded_size(right) <= limit
  verdict = in_full(folded.left, folded.right, hints, limit, allow_wandering, naming) catch bad {
    if not fits_in_full { fail bad }
    return in_full(left, right, hints, limit, allow_wandering, naming)
  }

  match take verdict {
    :same(plans) => :same(unfold_plans(plans, left, right, folded))
    :ambiguous(ties) => :ambiguous(ties)
    :different(mismatches) if surely_differ(left, right) => :different(mismatches)
    :too_large(sizes) if not fits_in_full => :too_large(sizes)
    // One type may spell out as cases what the other keeps.
    else => in_full(left, right, hints, limit, allow_wandering, naming)
  }
}
