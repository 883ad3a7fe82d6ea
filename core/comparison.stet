// Compares two types within a size limit, either in full or with fields kept whole.
import ./expansion { Expansion }
import ./groups { Both }
import ./hint { BadHint, Hint }
import ./matching { match_up }
import ./naming { Naming }
import ./plan { unfold_plans }
import ./shape { Shape }
import ./size { expanded_size }
import ./stand_ins { fold_both }
import ./value_count { surely_differ }
import ./verdict { Sizes, Verdict }

// What the caller has said about how to compare.
pub data Settings { hints: [Hint], limit: Size, allow_wandering: Bool, naming: Naming }

pub fn in_full(left: Shape, right: Shape, settings: Settings) -> Verdict fails BadHint {
  sizes = Sizes { limit: settings.limit, left: expanded_size(left), right: expanded_size(right) }
  if sizes.left > sizes.limit or sizes.right > sizes.limit { return :too_large(sizes) }
  sides = Both { left: Expansion(left, settings.naming), right: Expansion(right, settings.naming) }
  match_up(sides, settings.hints, settings.allow_wandering)
}

pub fn with_fields_kept(left: Shape, right: Shape, settings: Settings) -> Verdict fails BadHint {
  when_folded(left, right, settings) else in_full(left, right, settings)
}

// Compares the folded types. Returns none if the full ones have to be compared instead.
fn when_folded(left: Shape, right: Shape, settings: Settings) -> Verdict? fails BadHint {
  // Nothing is kept.
  folded = fold_both(left, right, settings.hints, settings.naming) else return none
  fits_in_full = expanded_size(left) <= settings.limit and expanded_size(right) <= settings.limit
  verdict = in_full(folded.left, folded.right, settings) catch bad {
    // The hint may only have been refused because a field was kept.
    if fits_in_full { return none }
    fail bad
  }

  match take verdict {
    :same(plans) => Verdict.same(unfold_plans(plans, left, right, folded))
    :ambiguous(ties) => Verdict.ambiguous(ties)
    // One type may just spell out as cases what the other keeps.
    :different(_) if not surely_differ(left, right) => none
    :different(mismatches) => Verdict.different(mismatches)
    :too_large(_) if fits_in_full => none
    :too_large(sizes) => Verdict.too_large(sizes)
  }
}
