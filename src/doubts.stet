// Writes the list of doubtful measurements that ends the report.
import unicode { Align }
import ./faults
import ./review { Review }
import ./setups { Setup }
import ./survey_log { Shot }
import ./wording

const title = "== Doubtful measurements ==\n\n"
const header: List<Text> = ["line", "setup", "id", "why"]
const alignments: List<Align> = [:right, :right]

data DoubtfulShot { shot: Shot, why: Text }

pub fn write(reviews: [Review]) -> Text {
  claim if table_rows(reviews).size > 1 {
    result
      == "{title}{unicode.format_table(table_rows(reviews), alignments)}\n{footnote(reviews)}\n"
  }

  rows = table_rows(reviews)
  if rows.size == 1 { return "{title}None.\n" }
  "{title}{unicode.format_table(rows, alignments)}\n{footnote(reviews)}\n"
}

fn footnote(reviews: [Review]) -> Text {
  has_placed_find = reviews.any(reviewed => {
    reviewed.finds.any(finds => finds.any(find => find.reshot is some(:placing(_, _))))
  })

  exception = if has_placed_find { ", unless a reshot placed it" } else { "" }
  "A doubtful find's new position is where it lay if the fault had already happened{exception}."
}

fn table_rows(reviews: [Review]) -> List<List<Text>> {
  // Each doubt has one row, with its own setup's number.
  claim result
    == [header] + range_list(0, reviews.size).flat_map(at => setup_rows(at + 1, reviews[at]))

  var rows: List<List<Text>> = [header]
  for index, reviewed in reviews { rows.append(setup_rows(index + 1, reviewed)) }

  rows
}

spec fn doubtful_fixes(setup: Setup) -> [Shot] {
  :free(fixed) = setup.stand else return []
  if not fixed.is_settled() { return fixed.station.fixes.map(fix => fix.shot) }
  at = fixed.left_out else return []
  fix = fixed.station.fixes.get(at) else return []
  [fix.shot]
}

spec fn doubtful_shots(reviewed: Review, at: Int) -> [Shot] {
  finds = reviewed.finds[at].filter(find => find.status() == :doubtful).map(find => find.shot)
  checks = reviewed.checks else return finds
  if checks[at].footing.finding.is_off_marker() {
    [checks[at].sighting.shot] + finds
  } else {
    finds
  }
}

spec fn is_row_for(row: [Text], shot: Shot, setup_number: Int) -> Bool {
  row.size == 4 and row[0] == "{shot.line}" and row[1] == "{setup_number}" and row[2] == shot.id
}

fn setup_rows(number: Int, reviewed: Review) -> List<List<Text>> {
  // The rows are those of the doubtful fixes and finds, and of the checks that were off their
  // markers, in order.
  spec shots = doubtful_fixes(reviewed.setup)
    + range_list(0, reviewed.finds.size).flat_map(at => doubtful_shots(reviewed, at))
  claim result.size == shots.size and every at, row in result { is_row_for(row, shots[at], number) }

  var doubts = fix_doubts(reviewed.setup)
  for at in 0..reviewed.finds.size {
    invariant identical(
      doubts.map(doubt => doubt.shot),
      doubtful_fixes(reviewed.setup)
        + range_list(0, at).flat_map(done => doubtful_shots(reviewed, done)),
    )

    doubts.append(stretch_doubts(reviewed, at))
  }

  doubts.map(doubt => doubt.row(number))
}

fn fix_doubts(setup: Setup) -> List<DoubtfulShot> {
  claim identical(result.map(doubt => doubt.shot), doubtful_fixes(setup))

  :free(fixed) = setup.stand else return []
  var doubts = List<DoubtfulShot>()
  for at, fix in fixed.station.fixes {
    invariant identical(
      doubts.map(doubt => doubt.shot),
      if not fixed.is_settled() {
        fixed.station.fixes[..at].map(done => done.shot)
      } else if fixed.left_out is some(odd) and odd < at {
        doubtful_fixes(setup)
      } else {
        []
      },
    )

    if fixed.left_out == at {
      why = "this fix is left out, as the rest agree without it: is its marker sound?"
      doubts.push(DoubtfulShot { shot: fix.shot, why })
    } else if not fixed.is_settled() {
      doubts.push(DoubtfulShot { shot: fix.shot, why: wording.fixes_disagree })
    }
  }

  doubts
}

fn stretch_doubts(reviewed: Review, at: Int) -> List<DoubtfulShot> {
  claim identical(result.map(doubt => doubt.shot), doubtful_shots(reviewed, at))

  var doubts = List<DoubtfulShot>()
  if reviewed.checks is some(checks) and faults.off_marker(checks[at]) is some(reason) {
    doubts.push(DoubtfulShot { shot: checks[at].sighting.shot, why: "this check {reason}" })
  }

  for find in reviewed.finds[at] {
    if find.status() == :doubtful {
      why = wording.reservation(find, reviewed.setup.stretches, at)
        else panic("a doubt is a caveat")
      doubts.push(DoubtfulShot { shot: find.shot, why })
    }
  }

  doubts
}

fn DoubtfulShot.row(self, setup_number: Int) -> List<Text> {
  ["{@shot.line}", "{setup_number}", @shot.id, @why]
}
