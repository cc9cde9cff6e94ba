// What the tests can find, and the grade that follows from it.
import ./samples { Sensor }

// From best to worst.
pub type Grade = good | suspect | rejected

pub type Finding = missing(Sensor) | out_of_range(Sensor)

pub fn Finding.grade(self) -> Grade {
  match self {
    :missing(_) | :out_of_range(_) => :rejected
  }
}

pub fn Finding.label(self) -> Text {
  match self {
    :missing(sensor) => "missing {sensor.name}"
    :out_of_range(sensor) => "out-of-range {sensor.name}"
  }
}

// All that's been found about one sample.
pub type Assessment { pub readonly findings: List<Finding> = [], pub readonly grade: Grade = :good }
  // The grade is the worst that any test gave, and is good if none found anything.
  claim every finding in @findings { Int(finding.grade()) <= Int(@grade) }
  claim @grade == :good or any finding in @findings { finding.grade() == @grade }

pub fn Assessment.new() -> Assessment {
  claim result.findings.is_empty()

  Assessment {}
}

pub fn Assessment.add(edit self, finding: Finding) {
  claim @findings == old @findings + [finding]

  // No later test can clear a sample.
  claim Int(@grade) >= Int(old @grade)

  @findings.push(finding)
  if Int(finding.grade()) > Int(@grade) { @grade = finding.grade() }
}
