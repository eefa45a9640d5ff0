import ./main { output_of }
import ./testing/field { Crew, Marker }
import ./testing/logs { site_log }
import ./testing/outcomes { reviews_of }

fn report_on(crew: Crew) -> Text { write(reviews_of(crew), 10, :degrees) }

test "a log with no measurements has nothing in doubt" {
  expect report_on(Crew.unpacked()) == """
    0 setups and 0 finds: 0 good, 0 corrected, 0 unchecked, 0 doubtful.
    A good check is within 10 mm of its marker.

    == Doubtful measurements ==

    None.

    """
}

test "a stray check is listed among the doubtful finds, in the log's order" {
  var crew = Crew()
  crew.find()
  crew.check(:rock, slip: 0.05)
  crew.find()
  crew.check(:wall)
  crew.find()
  (_, some(list)) = report_on(crew).cut_text("why\n") else panic("there should be a list")
  expect list.lines()[..4].map(line => line.words().list().first_items(3).join(" "))
    == ["9 1 F1", "10 1 rock", "11 1 F2", ""]
}

test "a find between two bumps is listed with the position that the first one gives" {
  var crew = Crew()
  crew.bump(turn: 0.3)
  crew.check(:wall)
  if each(false, true) { crew.check(:near) }
  crew.find()
  crew.bump(turn: 0.15)
  crew.check(:wall)
  expect report_on(crew).contains("if it came before this fault, it lay at 992.000 2009.000 98.000")
}

test "no control character in the log reaches the terminal" {
  (station, find, time) = ("\u{1b}[2J", "\u{1b}[1A", "\u{1b}[0m")
  rows = """
    marker,{station},,,,,500,300,1012.4,{time}
    setup,{station},1.5,,,,,,,{time}
    backsight,M1,1.5,0,90,20,,,,{time}
    find,{find},1.5,90,90,8,,,,{time}
    check,M1,1.5,0.3,90,20,,,,{time}
    """
  expect not output_of(site_log(rows, extra_column: "time"), :report).contains("\u{1b}")
}

test "each check is shown with its miss and its verdict" {
  var crew = Crew()
  crew.bump(turn: 0.3)
  for marker in [Marker.near, :wall, :wall] { crew.check(marker) }
  expect report_on(crew).lines()[6..10].map(line => line.words().list()[6..].join(" "))
    == ["0 0 good", "5 0 inconclusive", "105 0 BAD", "105 0 as before"]
}
