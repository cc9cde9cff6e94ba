// Finds the depth ranges without trustworthy data, and decides whether to repeat the drop.
import ./checker { Graded }
import ./limits { CoverageLimits }
import ./samples { Fixed, Number }

// Each end is a trustworthy sample, or an end of the planned range.
pub data Gap { top: Number, bottom: Number }

pub type Verdict = keep | too_much_lost | nothing_trustworthy

pub data Coverage { gaps: List<Gap>, lost: Fixed, verdict: Verdict }

fn find_gaps(depths: [Number], plan: CoverageLimits) -> List<Gap> {
  proved require depths.is_sorted()
  proved require every depth in depths { plan.top <= depth <= plan.bottom }

  claim every gap in result {
    plan.top <= gap.top and gap.bottom <= plan.bottom and gap.bottom - gap.top > plan.max_spacing
  }

  claim are_in_order(result)
  claim result.sum(gap => gap.bottom - gap.top) <= plan.bottom - plan.top
  claim every gap in result, depth in depths { not (gap.top < depth < gap.bottom) }
  claim every top: Number, bottom: Number {
    if is_uncovered(top, bottom, depths, plan) {
      any gap in result { gap.top <= top and bottom <= gap.bottom }
    }
  }

  var gaps = List<Gap>(), above = plan.top
  for at, depth in depths {
    invariant above == if at == 0 { plan.top } else { depths[at - 1] }
    invariant every gap in gaps { gap.bottom <= above }
    invariant gaps.sum(gap => gap.bottom - gap.top) <= above - plan.top

    if depth - above > plan.max_spacing { gaps.push(Gap { top: above, bottom: depth }) }
    above = depth
  }

  if plan.bottom - above > plan.max_spacing { gaps.push(Gap { top: above, bottom: plan.bottom }) }
  gaps
}

// Each range ends before the next begins, so no depth is in two of them.
spec fn are_in_order(gaps: [Gap]) -> Bool {
  every upper in 0..gaps.size, lower in upper + 1..gaps.size {
    gaps[upper].bottom <= gaps[lower].top
  }
}

spec fn is_uncovered(top: Number, bottom: Number, depths: [Number], plan: CoverageLimits) -> Bool {
  plan.top <= top
    and bottom <= plan.bottom
    and bottom - top > plan.max_spacing
    and every depth in depths { not (top < depth < bottom) }
}

fn trusted_depth(graded: Graded, plan: CoverageLimits) -> Number? {
  depth = try graded.row.pressure
  if graded.assessment.grade == :good and plan.top <= depth <= plan.bottom { depth } else { none }
}

spec fn has_good_between(cast: [Graded], top: Number, bottom: Number) -> Bool {
  any graded in cast {
    graded.assessment.grade == :good and graded.row.pressure is some(depth) and top < depth < bottom
  }
}

spec fn has_good_in(cast: [Graded], plan: CoverageLimits) -> Bool {
  any graded in cast {
    graded.assessment.grade == :good
      and graded.row.pressure is some(depth)
      and plan.top <= depth <= plan.bottom
  }
}

pub fn assess(cast: [Graded], plan: CoverageLimits) -> Coverage {
  // No listed range has trustworthy data inside it.
  claim every gap in result.gaps { not has_good_between(cast, gap.top, gap.bottom) }

  // Nothing is counted as lost twice, or outside the plan, or where the samples are close enough.
  claim are_in_order(result.gaps)
  claim every gap in result.gaps {
    plan.top <= gap.top and gap.bottom <= plan.bottom and gap.bottom - gap.top > plan.max_spacing
  }

  claim 0 <= result.lost <= plan.bottom - plan.top

  // Any planned range without trustworthy data that's wider than the spacing is in a listed one.
  claim every top: Number, bottom: Number {
    if plan.top <= top
        and bottom <= plan.bottom
        and bottom - top > plan.max_spacing
        and not has_good_between(cast, top, bottom) {
      any gap in result.gaps { gap.top <= top and bottom <= gap.bottom }
    }
  }

  // The drop is kept just if it has trustworthy data, and its gaps are within the allowance.
  claim result.lost == result.gaps.sum(gap => gap.bottom - gap.top)
  claim (result.verdict == :keep) == (result.lost <= plan.max_lost and has_good_in(cast, plan))
  claim (result.verdict == :nothing_trustworthy) == not has_good_in(cast, plan)

  depths = cast.filter_map(graded => trusted_depth(graded, plan)).sorted()
  gaps = find_gaps(depths, plan)
  lost = gaps.sum(gap => gap.bottom - gap.top)
  verdict: Verdict = if depths.is_empty() {
    :nothing_trustworthy
  } else if lost > plan.max_lost {
    :too_much_lost
  } else {
    :keep
  }

  Coverage { gaps, lost, verdict }
}
