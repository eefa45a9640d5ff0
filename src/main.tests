// The command as a whole. `with_tool` runs the real main on a simulated machine.
import csv
import server/scenarios { CommandResult, run_command, start_command }
import ./testing/diary { Diary, Step }
import ./testing/logs { level_site, site_log }
import ./testing/output { column }

pub type Format = report | csv

// What the command prints for a log, with no machine around it.
pub fn output_of(
  log: [u8],
  format: Format,
  angles: AngleUnit = :degrees,
  tolerance: Tolerance = 10,
) -> Text {
  process(log, Options { log: none, csv: format == :csv, tolerance, angles })
}

// The marker is 10 m due north. By the check, the tripod has turned a degree anticlockwise.
const bumped_log = """
  kind,id,height,horizontal,zenith,distance,east,north,elevation
  marker,S,,,,,0,0,50
  marker,M,,,,,0,10,50
  setup,S,1.5,,,,,,
  backsight,M,1.5,0,90,10,,,
  find,"bone, burnt",1.50,091.0,90,+4,,,
  check,M,1.5,1,90,10,,,
  find,F2,1.5,181,90,5,,,

  """

pub fn with_tool(scene: fn()) {
  scenarios.run(main, autostart: false, files: [("log.csv", bumped_log)], scene)
}

// The outputs and the options.

const sample_log: [u8] = embed "../examples/mound.csv"
const sample_report: [u8] = embed "../examples/mound.txt"

test "the sample log gives the sample report" with scenarios {
  with_tool(() => {
    expect run_command("", input: sample_log.utf8_lossy())
      == CommandResult { stdout: sample_report.utf8_lossy() }
  })
}

const readme: [u8] = embed "../README.md"
const readme_log: [u8] = embed "../examples/bump.csv"

// The text as a whole block of code in Markdown.
fn indented(text: Str) -> Text {
  lines = text.lines().map(line => "{if line.is_empty() { "" } else { "    " }}{line}\n")
  "\n\n{lines.join("")}\n"
}

test "README.md shows its example's log and report just as they are" {
  shown = readme.utf8_lossy()
  expect shown.contains(indented(readme_log.utf8_lossy()))
  expect shown.contains(indented(output_of(readme_log, :report)))
}

test "each find has its readings, its logged position and its proposed one" with scenarios {
  expected = "setup,line,time,id,height,horizontal,zenith,distance,east,north,elevation,status,"
    + "proposed_east,proposed_north,proposed_elevation,note\n"
    + "1,6,,\"bone, burnt\",1.50,091.0,90,+4,3.999,-0.070,50.000,doubtful,4.000,0.000,50.000,"
    + "between the check on line 5 and the bad one on line 7; "
    + "moved for the bump (assuming no sideways slide)\n"
    + "1,8,,F2,1.5,181,90,5,-0.087,-4.999,50.000,corrected,0.000,-5.000,50.000,"
    + "no check follows it in its setup; moved for the bump (assuming no sideways slide)\n"
  with_tool(() => {
    expect run_command("log.csv --csv") == CommandResult { stdout: expected }
    expect run_command("--csv", input: bumped_log) == CommandResult { stdout: expected }
  })
}

test "the tolerance decides which checks are bad" with scenarios {
  with_tool(() => {
    expect column(run_command("log.csv --csv --tolerance 174").stdout, "status")
      == ["doubtful", "corrected"]
    expect column(run_command("log.csv --csv --tolerance 175").stdout, "status")
      == ["good", "unchecked"]
  })
}

test "angles may be in gon" with scenarios {
  log = bumped_log.replace(",90,", ",100,").replace(",181,", ",300,")
  with_tool(() => {
    expect column(run_command("--csv --angles gon", input: log).stdout, "east")[1] == "-5.000"
  })
}

// Failures.

test "each kind of failure has its exit code, and prints no finds" with scenarios {
  with_tool(() => {
    expect run_command("", input: bumped_log + "check,X,1.5,0,90,1,,,\n")
      == CommandResult { exit_code: 1, stderr: "tripod: line 9: no marker row above defines X\n" }
    expect run_command("x")
      == CommandResult { exit_code: 2, stderr: "tripod: \"x\": no such file or folder\n" }
    expect run_command("log.csv --tolerance 0").exit_code == 2
    expect run_command("--help").stdout.contains("usage")
  })
}

test "a ditto mark with words after it swallows no reshot or free station" with scenarios {
  reshot = """
    find,a,1.5,90,90,8,,,,
    check,M1,1.5,0.3,90,20,,,,windy
    check,M1,1.5,0.3,90,20,,,," and dusty
    reshot,a,1.5,90.3,90,8,,,,"
    check,M1,1.5,0.3,90,20,,,,
    """
  free = """
    marker,M3,,,,,500,290,1012.4,windy
    check,M1,1.5,0,90,20,,,," and dusty
    free,P1,,,,,,,,
    fix,M1,1.5,0,90,10,,,,
    fix,M3,1.5,180,90,20,,,,"
    find,a,1.5,90,90,8,,,,
    """
  (rows, line) = each((reshot, 8), (free, 7))
  opening = "setup,S1,1.5,,,,,,,\nbacksight,M1,1.5,0,90,20,,,,\n"
  log = site_log(opening + rows, level_site[..2], extra_column: "note")
  stderr = "tripod: line {line}: a quote runs on into the next row: is it a ditto mark?\n"
  with_tool(() => {
    expect run_command("--csv", input: log) == CommandResult { exit_code: 1, stderr }
  })
}

test "a reader that goes away ends the tool with 141" with scenarios {
  with_tool(() => {
    process = start_command("log.csv")
    process.close_output()
    expect process.wait_for_exit(1m) == 141
  })
}

// Changes one byte of a valid log, or cuts the log there.
test "a damaged log is read or refused, with no panic" (
  position: u16,
  new_byte: u8?,
  format: Format,
) {
  var log = copy bumped_log.bytes
  index = Int(position) % log.size
  if new_byte is some(byte) { log[index] = byte } else { log.truncate(index) }
  _ = output_of(log, format) catch e {
    expect e.line >= 1
    ""
  }
}

// Both outputs, against the plain model.

// Fewer than 360 bumps keep every angle within a circle.
type Steps = List<Step> where it.size < 360

test "the CSV has each find of a drawn log once, with its own setup and verdict" (steps: Steps) {
  diary = Diary(steps)
  output = output_of(diary.lines.join("\n"), :csv)
  expected = diary.rows.filter(row => row.is_find()).map(find => {
    start: List<Text> = ["{find.setup}", "{find.line}", ""]
    start + find.readings + diary.verdict(find)
  })

  expect csv.rows(output, ',')[1..].map(cells => copy cells[..15]) == expected
}

test "a drawn log's reshots change only the notes and proposals of their finds" (steps: Steps) {
  // A find is placed far more often if the whole log is one setup.
  keeps_setups = each(true, false)
  diary = Diary(
    steps.filter(step => keeps_setups or step is not :set_up(_, _) | :free(_, _, _) | :backsight)
  )
  log = diary.lines.join("\n")
  var expected = csv.rows(output_of(log.replace("reshot,", "find,"), :csv), ',')
  for at, find in diary.rows.filter(row => row.is_find()) {
    plain = expected[at + 1]
    expected[at + 1] = plain[..12] + diary.verdict(find)[4..] + [diary.note(find, plain[15])]
  }

  expect csv.rows(output_of(log, :csv), ',') == expected
}

// How each heading and each row of a table in the report should start.
fn outline(diary: Diary) -> List<Text> {
  var lines = List<Text>()
  for index, (site, height, fixing) in diary.setups {
    elevation = site.elevation + (height.typed.to_float() else panic("a height is a number"))
    position = "{site.east.to_fixed(3)} 200.000 {elevation.to_fixed(3)}"
    lines.push(
      if fixing is none {
        "== Setup {index + 1}: on {site.name}, instrument height {height.typed} =="
      } else {
        "== Setup {index + 1}: free station {site.name}, instrument at {position} =="
      }
    )

    rows = diary.rows.filter(row => row.setup == index + 1)
    for check in rows.filter(row => not row.is_find()) {
      lines.push("{check.line} {check.readings.join(" ")}")
    }

    for find in rows.filter(row => row.is_find()) {
      lines.push("{find.line} {find.readings.join(" ")} {diary.verdict(find).join(" ")}")
    }
  }

  lines.push("== Doubtful measurements ==")
  for row in diary.rows {
    if diary.is_doubtful(row) { lines.push("{row.line} {row.setup} {row.readings[0]}") }
  }

  lines
}

test "the report has each measurement of a drawn log once, and lists the doubtful" (steps: Steps) {
  diary = Diary(steps)
  output = output_of(diary.lines.join("\n"), :report)
  printed = output.lines()[1..].filter(line => {
    line.starts_with("==") or line.words().first()?.to_int() is not none
  })

  expected = outline(diary)
  expect printed.size == expected.size
  for at, line in expected {
    words = line.words().list()
    expect printed[at].words().list().first_items(words.size) == words
  }

  counts = ["good", "corrected", "unchecked", "doubtful"].map(status => {
    "{diary.rows.count(row => row.is_find() and diary.status(row) == status)} {status}"
  })

  expect output.lines()[0].ends_with(": {counts.join(", ")}.")
}
