// Runs the tests on a cast.
import ./grades { Assessment }
import ./limits { Limits }
import ./ranges
import ./samples { Row }

pub data Graded { row: Row, assessment: Assessment }

fn check_ranges(row: Row, limits: Limits) -> Graded {
  var assessment = Assessment.new()
  for finding in ranges.find(row, limits) { assessment.add(finding) }
  Graded { row, assessment }
}

pub fn check(rows: [Row], limits: Limits) -> List<Graded> {
  // Every sample comes back once, in its place and unchanged.
  claim result.size == rows.size
  claim every at in 0..rows.size { result[at].row == rows[at] }

  rows.map(row => check_ranges(row, limits))
}
