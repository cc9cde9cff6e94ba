// The report that the scientists read. The decision comes first, and its reasons after.
import unicode
import ./checker { Graded }
import ./coverage { Coverage }
import ./episodes { Span, Summary }
import ./grades { Finding, Grade, Phase }
import ./limits { CoverageLimits }
import ./samples { number_text }

table Cause | heading: Str {
  sensor    | "Likely sensor faults"
  unclear   | "Could be the sensors or the water"
  water     | "Seen by both sensors, so likely real"
}

// Returns none for a phase, which isn't a flag, and has a section of its own.
fn cause_of(finding: Finding) -> Cause? {
  match finding {
    :missing(_) | :out_of_range(_) => :sensor
    :shifted_pressure | :spike(_) | :frozen(_) | :diverging(_) => :sensor
    :blip(_) | :flat(_) | :mismatch(_) | :one_pair_inversion(_) => :unclear
    :unconfirmed_step(_) | :unconfirmed_inversion => :unclear
    :step(_) | :inversion => :water
    :motion(_) => none
  }
}

fn span_text(span: Span, unit: Str) -> Text {
  if span.low == span.high { return "{number_text(span.low)} {unit}" }
  "{number_text(span.low)} to {number_text(span.high)} {unit}"
}

// A section with no rows is left out.
fn section(heading: Str, rows: [List<Text>]) -> Text {
  if rows.is_empty() { return "" }
  lines = unicode.format_table(rows, []).lines().map(line => "  {line}\n")
  "\n{heading}\n{lines.join("")}"
}

spec fn advice(found: Coverage) -> [u8] {
  if found.verdict == :keep { "KEEP THE DROP" } else { "REPEAT THE DROP" }
}

fn decision(found: Coverage, plan: CoverageLimits) -> Text {
  claim result.starts_with(advice(found))

  planned = span_text(Span { low: plan.top, high: plan.bottom }, "dbar")
  loss =
    "{number_text(found.lost)} dbar lost from {planned}, with {number_text(plan.max_lost)} allowed"
  match found.verdict {
    :keep => "KEEP THE DROP: {loss}\n"
    :too_much_lost => "REPEAT THE DROP: {loss}\n"
    :nothing_trustworthy => "REPEAT THE DROP: no trustworthy data from {planned}\n"
  }
}

fn totals(cast: [Graded]) -> Text {
  counts = Grade.all.map(grade => {
    "{cast.count(graded => graded.assessment.grade == grade)} {grade.name}"
  })

  "{cast.size.with_noun("sample", "samples")}: {counts.join(", ")}\n"
}

fn cells(label: Str, summary: Summary) -> List<Text> {
  [
    label,
    summary.depths.map(depths => span_text(depths, "dbar")) else "depth unknown",
    span_text(summary.times, "s"),
    summary.count.with_noun("sample", "samples"),
  ]
}

// A long cast has hundreds of reversals, so each phase gets just one line.
fn phase_rows(cast: [Graded]) -> List<List<Text>> {
  Phase.all.filter_map(phase => {
    finding = Finding.motion(phase)
    whole = try episodes.overall(cast, finding)
    label: Text = match phase {
      :reversal => episodes.of_finding(cast, finding).size.with_noun("reversal", "reversals")
      :pause => episodes.of_finding(cast, finding).size.with_noun("pause", "pauses")
      :soak | :descent | :ascent => phase.name
    }

    cells(label, whole)
  })
}

pub fn text(cast: [Graded], found: Coverage, plan: CoverageLimits) -> Text {
  claim result.starts_with(advice(found))

  var gaps = List<List<Text>>()
  for gap in found.gaps {
    gaps.push([span_text(Span { low: gap.top, high: gap.bottom }, "dbar")])
  }

  lone = episodes.lone_stretches(cast).map(stretch => cells(stretch.sensor.name, stretch.summary))

  var report = decision(found, plan) + totals(cast)
  report += section("Depths without trustworthy data", gaps)
  report += section("Trusted on one sensor alone", lone)
  report += section("Ship and probe motion", phase_rows(cast))

  flagged = episodes.flagged(cast)
  for cause in Cause.all {
    rows = flagged.filter(episode => cause_of(episode.finding) == cause).map(episode => {
      grades = episode.summary.grades().map(grade => grade.name).join(" and ")
      cells(episode.finding.label(), episode.summary) + [grades]
    })

    report += section(cause.heading, rows)
  }

  report
}
