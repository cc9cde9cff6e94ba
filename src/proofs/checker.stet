// Lemmas for the checker's claims.
part of checker

spec fn differs_only_by(test: Test, before: [Graded], after: [Graded]) -> Bool {
  before.size == after.size
    and (every place in 0..before.size { before[place].row == after[place].row })
    and every place in 0..before.size, finding: Finding {
      if finding.source() != test { before[place].has(finding) == after[place].has(finding) }
    }
}

// What a test finds doesn't change which samples were left for it, or for an earlier one.
proof fn evidence_stands(
  given: Evidence,
  earlier: Test,
  test: Test,
  before: [Graded],
  after: [Graded],
) {
  require Int(earlier) <= Int(test) and differs_only_by(test, before, after)
  require given.is_for(earlier, before)
  claim given.is_for(earlier, after)
}

proof fn run_stands(earlier: Test, test: Test, before: [Graded], after: [Graded], limits: Limits) {
  require Int(earlier) < Int(test) and differs_only_by(test, before, after)
  require was_run(earlier, before, limits)
  claim was_run(earlier, after, limits)
}

proof fn ranges_were_checked(graded: Graded, limits: Limits) {
  require has_range_findings(graded, limits) and graded.assessment.grade == :good
  claim ranges.is_possible(graded.row, limits)

  // The range test can only reject, so a good sample has none of its findings.
  if ranges.find(graded.row, limits).first() is some(finding) { prove graded.has(finding) }
}

proof fn shifts_were_hidden(cast: [Graded], limits: Limits) {
  require every test: Test { was_run(test, cast, limits) }
  claim shifts_stand_alone(cast)

  prove every graded in cast, finding in graded.assessment.findings {
    if finding.source() is some(test) { graded.is_left_for(test) }
  }
}

proof fn motion_was_followed(cast: [Graded], limits: Limits) {
  require was_run(:motion, cast, limits)
  claim descends(cast)
  claim every graded in cast {
    if graded.assessment.grade == :good { graded.has(:motion(:descent)) }
  }
}

proof fn twins_were_compared(cast: [Graded], limits: Limits) {
  require was_run(:twins, cast, limits)
  claim every graded in cast {
    if graded.assessment.grade == :good {
      graded.row.sample() is some(sample) and divergence.twins_agree(sample, limits)
    }
  }
}
