// The report that the scientists read.
import ./checker { Graded }
import ./grades { Grade }

fn totals(cast: [Graded]) -> Text {
  counts = Grade.all.map(grade => {
    "{cast.count(graded => graded.assessment.grade == grade)} {grade.name}"
  })

  "{cast.size.with_noun("sample", "samples")}: {counts.join(", ")}\n"
}

pub fn text(cast: [Graded]) -> Text { totals(cast) }
