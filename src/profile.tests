import ./fixtures { graded_at, with_ignored, with_pairs }

fn counts(cast: [Graded]) -> List<(Int, Int)> {
  levels(cast).map(level => (level.decibar, level.samples.size))
}

test "a sample belongs to the nearest decibar, or the deeper in a tie" {
  pressures: List<Number> = [-1.500001, -1.5, -0.500001, -0.5, 0.499999, 0.5, 1.5, 2.5]
  expect pressures.map(pressure => nearest_decibar(pressure)) == [-2, -1, -1, 0, 0, 1, 2, 3]
}

test "the levels come shallowest first, with nothing filled in" {
  expect counts([graded_at(9), graded_at(1.6), graded_at(-1), graded_at(2.4)])
    == [(-1, 1), (2, 2), (9, 1)]
}

test "only good samples are gathered, and a step is good" {
  doubted = [graded_at(1, :inversion), graded_at(2, :motion(:reversal))]
  expect counts(doubted) == []
  expect counts(doubted + [graded_at(2, :step(:salinity))]) == [(2, 1)]
}

fn mean_of(millionths: [Int]) -> Fixed? {
  readings = with_pairs(:salinity, millionths, millionths, unit: 0.000001)
  Level { decibar: 0, samples: readings }.mean(:salinity, :first)
}

test "a mean's half goes away from zero" {
  expect mean_of([0, 100]) == 0.0001
  expect mean_of([0, -100]) == -0.0001
  expect mean_of([200, 300]) == 0.0003
}

test "a mean just short of a half isn't rounded twice" {
  expect mean_of([49, 50, 50]) == 0
  expect mean_of([-49, -50, -50]) == 0
}

test "many of the largest readings don't overflow a mean" {
  sign = each(-1, 1)
  expect mean_of(List.filled(100, sign * 999_999_999_999_999_999))
    == Fixed(sign * 1_000_000_000_000)
}

test "a sensor's mean leaves out the samples where it's ignored" {
  pairs = with_pairs(:temperature, [10, 20, 60], [11, 21, 61])
  partly = Level { decibar: 0, samples: with_ignored(pairs, :temperature, "..1") }
  expect partly.mean(:temperature, :first) == 1.5
  expect partly.mean(:temperature, :second) == 3.1

  wholly = Level { decibar: 0, samples: with_ignored(pairs, :temperature, "222") }
  expect wholly.mean(:temperature, :first) == 3
  expect wholly.mean(:temperature, :second) is none
  expect wholly.mean(:salinity, :second) == 0
}
