// Gathers neighboring samples that have the same finding, so that a report needs one line for them.
import ./checker { Graded }
import ./grades { Finding, Grade }
import ./samples { Ignored, Number, Quantity, Sensor, Side }

pub data Span { low: Number, high: Number }

// What a line of the report says about some samples.
pub data Summary {
  count: Size,
  times: Span,
  depths: Span?,  // This is none if the pressure itself was at fault throughout.
  has_grade: [Bool; Grade.all.size],  // Whether any of the samples has each grade.
}

// The samples' final grades, best first.
pub fn Summary.grades(self) -> List<Grade> { Grade.all.filter(grade => @has_grade[Int(grade)]) }

fn widened(span: Span?, value: Number) -> Span {
  known = span else return Span { low: value, high: value }
  Span { low: min(known.low, value), high: max(known.high, value) }
}

fn known_depth(graded: Graded) -> Number? {
  is_faulty = graded.assessment.findings.any(finding => {
    finding is :out_of_range(:pressure) | :shifted_pressure | :spike(:pressure) | :frozen(:pressure)
  })

  if is_faulty { none } else { graded.row.pressure }
}

fn extended(summary: Summary?, graded: Graded) -> Summary {
  depths = summary?.depths
  var has_grade = summary?.has_grade else [false; Grade.all.size]
  has_grade[Int(graded.assessment.grade)] = true
  Summary {
    count: (summary?.count else 0) + 1,
    times: widened(summary?.times, graded.row.time),
    depths: if known_depth(graded) is some(depth) { widened(depths, depth) } else { depths },
    has_grade,
  }
}

// Sums up all the samples that have this finding, however far apart they are.
pub fn overall(cast: [Graded], finding: Finding) -> Summary? {
  var summary: Summary? = none
  for graded in cast {
    if graded.assessment.findings.has(finding) { summary = extended(summary, graded) }
  }

  summary
}

// Neighboring samples with one finding. Another test may have given them a worse grade than it
// does.
pub data Episode { finding: Finding, summary: Summary }

// Once the motion is known, only a sample of the descent ends an episode, so that swell doesn't cut
// one fault into many.
pub fn of_finding(cast: [Graded], finding: Finding) -> List<Episode> {
  var found = List<Episode>(), open: Summary? = none, has_phase = false
  for graded in cast {
    phase = graded.assessment.phase()
    if graded.assessment.findings.has(finding) {
      open = extended(open, graded)
      has_phase = phase is not none
    } else if phase == :descent or not has_phase {
      if open.take() is some(summary) { found.push(Episode { finding, summary }) }
    }
  }

  if open is some(summary) { found.push(Episode { finding, summary }) }
  found
}

// Returns the episodes of everything but motion, in the order that they began.
pub fn flagged(cast: [Graded]) -> List<Episode> {
  var kinds = List<Finding>()
  for graded in cast {
    for finding in graded.assessment.flags() { _ = kinds.push_unique(finding) }
  }

  kinds
    .flat_map(finding => of_finding(cast, finding))
    .sorted_by(episode => episode.summary.times.low)
}

// Good samples that rest on this sensor, because its twin is ignored.
pub data LoneStretch { sensor: Sensor, summary: Summary }

spec fn rests_on(graded: Graded, quantity: Quantity, side: Side) -> Bool {
  graded.assessment.grade == :good and graded.row.ignored.has(quantity.sensor(side.other()))
}

spec fn counted(stretches: [LoneStretch], sensor: Sensor) -> Int {
  stretches.sum(stretch => if stretch.sensor == sensor { Int(stretch.summary.count) } else { 0 })
}

fn stretches_on(cast: [Graded], quantity: Quantity, side: Side) -> List<LoneStretch> {
  claim every sensor: Sensor {
    counted(result, sensor)
      == if sensor == quantity.sensor(side) {
        cast.count(graded => rests_on(graded, quantity, side))
      } else {
        0
      }
  }

  sensor = quantity.sensor(side)
  var found = List<LoneStretch>(), open: Summary? = none
  for at, graded in cast {
    invariant every other: Sensor { other == sensor or counted(found, other) == 0 }
    invariant counted(found, sensor) + (open?.count else 0)
      == cast[..at].count(done => rests_on(done, quantity, side))

    if graded.assessment.grade != :good { continue }
    if graded.row.ignored.side(quantity) == side.other() {
      open = extended(open, graded)
    } else if open.take() is some(summary) {
      found.push(LoneStretch { sensor, summary })
    }
  }

  if open is some(summary) { found.push(LoneStretch { sensor, summary }) }
  found
}

// Returns them in the order that they began, with temperature first in a tie.
pub fn lone_stretches(cast: [Graded]) -> List<LoneStretch> {
  // Every good lone sample is counted once, under the sensor that it rests on.
  claim every quantity: Quantity, side: Side {
    counted(result, quantity.sensor(side)) == cast.count(graded => rests_on(graded, quantity, side))
  }

  // This spares most casts three passes.
  if cast.all(graded => graded.row.ignored == Ignored {}) { return [] }

  var found = List<LoneStretch>()
  for quantity in Quantity.all {
    for side in Side.all { found += stretches_on(cast, quantity, side) }
  }

  found.sorted_by(stretch => stretch.summary.times.low)
}
