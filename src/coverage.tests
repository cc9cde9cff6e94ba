import ./fixtures { graded_at }

const plan = CoverageLimits { top: 2, bottom: 20, max_spacing: 3, max_lost: 8 }

fn with_good(depths: [Int]) -> Coverage {
  assess(depths.map(depth => graded_at(Fixed(depth))), plan)
}

test "samples as far apart as the spacing allows leave no gap" {
  expect with_good([5, 8, 11, 14, 17]) == Coverage { gaps: [], lost: 0, verdict: :keep }
}

test "gaps are found at the top, in the middle and at the bottom" {
  expect with_good([6, 7, 12, 15]) == Coverage {
    gaps: [Gap { top: 2, bottom: 6 }, Gap { top: 7, bottom: 12 }, Gap { top: 15, bottom: 20 }],
    lost: 14,
    verdict: :too_much_lost,
  }
}

test "just the allowance may be lost" {
  expect with_good([3, 6, 9, 12]).verdict == :keep
  expect with_good([3, 6, 9, 11]).verdict == :too_much_lost
}

test "depths outside the plan aren't lost, and their order doesn't matter" {
  expect with_good([90, 17, 14, 14, 11, 8, 5, -9]).gaps == []
}

test "suspect and rejected samples cover nothing" {
  cast = [graded_at(5), graded_at(8, :inversion), graded_at(11, :motion(:ascent)), graded_at(17)]
  expect assess(cast, plan).gaps == [Gap { top: 5, bottom: 17 }]
}

test "a drop with nothing trustworthy is repeated, whatever the allowance" {
  coverage =
    assess([graded_at(1), graded_at(5, :inversion)], CoverageLimits { ..plan, max_lost: 999 })
  expect coverage
    == Coverage { gaps: [Gap { top: 2, bottom: 20 }], lost: 18, verdict: :nothing_trustworthy }
}

type Depth = Int where 0 <= it <= 22

test "the depth lost agrees with counting each decibar" (depths: List<Depth>) {
  edges = [2, 20] + depths.map(depth => Int(depth))
  var lost = 0
  for top in 2..20 {
    above = edges.filter(edge => edge <= top).max() else panic("the plan's top is an edge")
    below = edges.filter(edge => edge > top).min() else panic("the plan's bottom is an edge")
    if below - above > 3 { lost += 1 }
  }

  expect with_good(edges[2..]).lost == Fixed(lost)
}
