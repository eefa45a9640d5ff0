import ./main { output_of }
import ./testing/field { Crew, Marker, Pole }
import ./testing/logs { mound_site, setup_on_s1, site_log }
import ./testing/output { column, csv_rows, footnote, last_find, report_lines }

// Which reshot places a find.

test "a corrected reshot gives a doubtful find its proposal" {
  rows = """
    setup,S1,1.55,,,,,,
    backsight,M1,1.500,321.3331,87.9926,18.699,,,
    find,F1,1.500,354.0712,100.2472,9.932,,,
    find,F2,1.500,11.6589,99.2419,11.249,,,
    check,M1,1.500,320.7727,87.9922,18.696,,,
    check,M2,1.500,33.5150,91.6471,17.744,,,
    reshot,F1,1.500,353.4846,100.2610,9.919,,,
    check,M1,1.500,320.7727,87.9922,18.696,,,
    """
  log = site_log(rows, mound_site)
  expect csv_rows(log) == [
    "1,9,,F1,1.500,354.0712,100.2472,9.932,506.596,307.212,1010.683,doubtful,506.596,307.212,1010.683,"
      + "placed by its reshot on line 13",
    "1,10,,F2,1.500,11.6589,99.2419,11.249,509.618,305.546,1010.643,doubtful,509.686,305.462,1010.643,"
      + "between the check on line 8 and the bad one on line 11; moved for the bump",
    "1,13,,F1,1.500,353.4846,100.2610,9.919,506.513,307.270,1010.683,corrected,506.596,307.212,1010.683,"
      + "moved for the bump",
  ]
}

test "a good reshot gives its coordinates, and both notes give the reshot's time" {
  rows = """
    setup,S1,1.55,,,,,,,09:00
    backsight,M1,1.500,25.5319,87.9926,18.699,,,,09:05
    find,F1,1.500,66.2076,102.1675,11.803,,,,09:10
    find,F2,1.500,82.7009,103.5456,8.556,,,,09:15
    check,M1,1.500,25.5319,87.0745,18.712,,,,09:20
    check,M1,1.800,25.5319,87.0745,18.712,,,,09:25
    reshot,F1,1.800,66.2076,100.7366,11.744,,,,09:30
    reshot,F2,1.800,82.7009,103.5456,8.556,,,,09:35
    check,M1,1.800,25.5319,87.0745,18.712,,,,09:40
    find,F3,1.800,49.7717,98.9301,7.421,,,,09:45
    reshot,F3,1.800,49.7717,98.9301,7.421,,,,09:50
    """
  log = site_log(rows, mound_site, extra_column: "time")
  expect csv_rows(log) == [
    "1,9,09:10,F1,1.500,66.2076,102.1675,11.803,508.887,307.358,1009.962,doubtful,508.888,307.358,1009.962,"
      + "placed by its reshot on line 13 (09:30)",
    "1,10,09:15,F2,1.500,82.7009,103.5456,8.556,507.650,303.267,1010.446,doubtful,507.650,303.267,1010.146,"
      + "placed by its reshot on line 14 (09:35)",
    "1,13,09:30,F1,1.800,66.2076,100.7366,11.744,508.888,307.358,1009.962,good,,,,",
    "1,14,09:35,F2,1.800,82.7009,103.5456,8.556,507.650,303.267,1010.146,good,,,,",
    "1,16,09:45,F3,1.800,49.7717,98.9301,7.421,504.094,306.082,1010.998,unchecked,,,,"
      + "no check follows it in its setup; reshot on line 17 (09:50)",
    "1,17,09:50,F3,1.800,49.7717,98.9301,7.421,504.094,306.082,1010.998,unchecked,,,,"
      + "no check follows it in its setup",
  ]
}

test "a find that isn't placed only gains a note, which names its last reshot" {
  rows = """
    setup,S1,1.55,,,,,,
    backsight,M1,1.500,284.0370,87.9926,18.699,,,
    find,F1,1.500,333.4790,112.4209,4.441,,,
    check,M1,1.500,284.0370,87.9926,18.699,,,
    find,F2,1.500,342.7758,102.8997,8.949,,,
    find,F3,1.500,324.7947,103.8457,11.926,,,
    reshot,F2,1.500,342.7758,102.8997,8.949,,,
    check,M1,1.500,284.0370,87.0745,18.712,,,
    check,M1,1.800,284.0370,87.0745,18.712,,,
    reshot,F1,1.800,333.4790,108.7534,4.335,,,
    check,M1,1.800,284.0370,87.0745,18.712,,,
    reshot,F3,1.800,324.7947,102.4381,11.858,,,
    reshot,F3,1.800,324.7947,102.4381,11.858,,,
    """
  log = site_log(rows, mound_site)
  expect csv_rows(log) == [
    "1,9,,F1,1.500,333.4790,112.4209,4.441,503.524,302.105,1010.756,good,,,,reshot on line 16",
    "1,11,,F2,1.500,342.7758,102.8997,8.949,508.113,303.205,1010.452,doubtful,508.113,303.205,1010.152,"
      + "between the check on line 10 and the bad one on line 14; "
      + "lowered 300 mm for this pole height; reshot on line 13",
    "1,12,,F3,1.500,324.7947,103.8457,11.926,508.930,307.371,1009.596,doubtful,508.930,307.371,1009.296,"
      + "between the check on line 10 and the bad one on line 14; "
      + "lowered 300 mm for this pole height; reshot on line 19",
    "1,13,,F2,1.500,342.7758,102.8997,8.949,508.113,303.205,1010.452,doubtful,508.113,303.205,1010.152,"
      + "between the check on line 10 and the bad one on line 14; "
      + "lowered 300 mm for this pole height",
    "1,16,,F1,1.800,333.4790,108.7534,4.335,503.524,302.105,1010.756,good,,,,",
    "1,18,,F3,1.800,324.7947,102.4381,11.858,508.930,307.372,1009.596,unchecked,,,,"
      + "no check follows it in its setup",
    "1,19,,F3,1.800,324.7947,102.4381,11.858,508.930,307.372,1009.596,unchecked,,,,"
      + "no check follows it in its setup",
  ]
}

test "the last sound reshot places a find, even if an unchecked one follows" {
  rows = """
    setup,S1,1.55,,,,,,
    backsight,M1,1.500,284.7270,87.9926,18.699,,,
    find,F1,1.500,308.6432,98.8612,11.356,,,
    check,M1,1.500,284.7270,87.0745,18.712,,,
    check,M1,1.800,284.7270,87.0745,18.712,,,
    reshot,F1,1.800,308.6432,97.3599,11.314,,,
    reshot,F1,1.800,308.6687,97.3501,11.313,,,
    check,M1,1.800,284.7270,87.0745,18.712,,,
    reshot,F1,1.800,308.6220,97.3617,11.311,,,
    """
  log = site_log(rows, mound_site)
  expect csv_rows(log) == [
    "1,9,,F1,1.500,308.6432,98.8612,11.356,506.213,309.344,1010.701,doubtful,506.217,309.340,1010.703,"
      + "placed by its reshot on line 13",
    "1,12,,F1,1.800,308.6432,97.3599,11.314,506.213,309.344,1010.701,good,,,,",
    "1,13,,F1,1.800,308.6687,97.3501,11.313,506.217,309.340,1010.703,good,,,,",
    "1,15,,F1,1.800,308.6220,97.3617,11.311,506.208,309.344,1010.701,unchecked,,,,"
      + "no check follows it in its setup",
  ]
}

test "a reshot places only the nearest find with its id" {
  rows = """
    setup,S1,1.55,,,,,,
    backsight,M1,1.500,145.4597,87.9926,18.699,,,
    find,sherd,1.500,213.6181,101.9746,10.852,,,
    find,sherd,1.500,209.8655,101.9514,10.848,,,
    check,M1,1.500,145.0597,87.9926,18.699,,,
    check,M2,1.500,217.7501,91.6452,17.764,,,
    reshot,sherd,1.500,209.4655,101.9514,10.848,,,
    """
  log = site_log(rows, mound_site)
  expect csv_rows(log) == [
    "1,9,,sherd,1.500,213.6181,101.9746,10.852,510.379,302.232,1010.198,doubtful,510.394,302.159,1010.198,"
      + "between the check on line 8 and the bad one on line 11; moved for the bump",
    "1,10,,sherd,1.500,209.8655,101.9514,10.848,510.207,302.906,1010.204,doubtful,510.207,302.906,1010.204,"
      + "placed by its reshot on line 13; reshot: no check follows it in its setup",
    "1,13,,sherd,1.500,209.4655,101.9514,10.848,510.187,302.977,1010.204,corrected,510.207,302.906,1010.204,"
      + "no check follows it in its setup; moved for the bump",
  ]
}

test "a reshot places a find that had no proposal, at a free station too" {
  rows = """
    free,P1,,,,,,,
    fix,M1,1.500,73.8358,97.2074,20.638,,,
    fix,M2,1.500,159.8239,101.3359,12.392,,,
    fix,M3,1.500,360.4605,98.0969,23.420,,,
    find,F1,1.500,103.9347,112.5436,10.620,,,
    find,F2,1.500,71.7737,110.9960,8.683,,,
    check,M1,1.500,360.4605,98.0969,23.420,,,
    check,M1,1.500,73.8358,97.2074,20.638,,,
    reshot,F2,1.500,71.7737,110.9960,8.683,,,
    check,M1,1.500,73.8358,97.2074,20.638,,,
    """
  log = site_log(rows, mound_site)
  expect csv_rows(log, :gon) == [
    "1,11,,F1,1.500,103.9347,112.5436,10.620,509.415,307.838,1010.121,doubtful,,,,"
      + "between the check on line 10 and the bad one on line 13",
    "1,12,,F2,1.500,71.7737,110.9960,8.683,504.544,306.429,1010.708,doubtful,504.544,306.429,1010.708,"
      + "placed by its reshot on line 15",
    "1,15,,F2,1.500,71.7737,110.9960,8.683,504.544,306.429,1010.708,good,,,,",
  ]
}

test "a reshot that comes before its find is refused" {
  rows = """
    setup,S1,1.55,,,,,,
    backsight,M1,1.500,253.1245,87.9926,18.699,,,
    find,F1,1.500,310.8413,108.8335,6.780,,,
    reshot,F2,1.500,288.4202,109.1103,7.483,,,
    find,F2,1.500,289.9266,110.0625,5.856,,,
    check,M1,1.500,253.1245,87.9926,18.699,,,
    """
  log = site_log(rows, mound_site)
  expect last_find(log) == "refused for line 10"
}

// A reshot from a later setup.

test "a reshot from a later setup is noted, but changes nothing else about a doubtful find" {
  opening = each(
    "{setup_on_s1}\ncheck,M2,1.5,90,90,15,,,",
    "free,unsettled,,,,,,,\nfix,M1,1.5,0,90,20,,,\nfix,M2,1.2,90,90,15,,,",
  )
  (turn, status) = each(("0", "good"), ("0.5", "corrected"))
  log = site_log("{opening}\nfind,bead-1,1.5,90,90,8,,,\ncheck,M1,1.5,0.3,90,20,,,")
  later = """
    {setup_on_s1}
    check,M1,1.5,{turn},90,20,,,
    reshot,bead-1,1.5,9{turn},90,8,,,
    check,M1,1.5,{turn},90,20,,,
    """
  rows = csv_rows(log + later)
  expect rows[0] == "{csv_rows(log)[0]}; reshot on line 14"
  expect rows[0].contains(",doubtful,") and rows[1].contains(",{status},")
}

test "a reshot from a later setup doesn't displace one from the find's own" {
  log = site_log("""
    {setup_on_s1}
    find,bead-1,1.5,90,90,8,,,
    check,M1,1.5,0.3,90,20,,,
    reshot,bead-1,1.5,90.3,90,8.001,,,
    backsight,M1,1.5,0,90,20,,,
    reshot,bead-1,1.5,90,90,8.002,,,
    check,M1,1.5,0,90,20,,,
    """)
  note = "placed by its reshot on line 10; reshot: no check follows it in its setup"
  expect csv_rows(log)[0].ends_with(",doubtful,508.001,300.000,1012.400,{note}")
}

// Reshots in the report.

// The tripod turns twice, and each bead lies between the two bumps.
const twice_bumped = """
  {setup_on_s1}
  check,M1,1.5,0.3,90,20,,,
  find,bead-1,1.5,90.3,90,8,,,
  find,bead-2,1.5,90.3,90,6,,,
  reshot,bead-2,1.5,90.6,90,6,,,
  check,M1,1.5,0.6,90,20,,,

  """

test "the report shows a placed find's new proposal, and no other position for it" {
  lines = report_lines(site_log(twice_bumped + "reshot,bead-1,1.5,90.6,90,8,,,"))
  why = "between the check on line 8 and the bad one on line 12 (if it came before this fault,"
  expect lines.last_items(9) == [
    "9 bead-1 1.5 90.3 90 8 508.000 299.958 1012.400 doubtful 508.000 300.000 1012.400 "
      + "before bad check",
    "10 bead-2 1.5 90.3 90 6 506.000 299.969 1012.400 doubtful 506.000 300.031 1012.400 "
      + "before bad check",
    "11 bead-2 1.5 90.6 90 6 506.000 299.937 1012.400 doubtful 506.000 300.000 1012.400 "
      + "before bad check",
    "13 bead-1 1.5 90.6 90 8 508.000 299.916 1012.400 corrected 508.000 300.000 1012.400 "
      + "no later check",
    "== Doubtful measurements ==",
    "9 1 bead-1 placed by its reshot on line 13; reshot: no check follows it in its setup",
    "10 1 bead-2 {why} it lay at 506.000 300.000 1012.400)",
    "11 1 bead-2 {why} it lay at 506.000 299.969 1012.400)",
    "A doubtful find's new position is where it lay if the fault had already happened, "
      + "unless a reshot placed it.",
  ]
}

test "a report in which no find is placed is just as if its reshots were finds" {
  log = site_log(twice_bumped)
  expect report_lines(log) == report_lines(log.replace("reshot", "find"))
  expect report_lines(log).last() == footnote
}

// A reshot's own warning.

test "a placed find passes on that its reshot's pole height was never checked" {
  log = site_log("""
    {setup_on_s1}
    find,a,1.5,90.3,90,8,,,
    check,M1,1.5,0.3,90,20,,,
    check,M2,1.5,90.3,90,15,,,
    reshot,a,1.8,90.3,90,8,,,
    check,M1,1.5,0.3,90,20,,,
    """)
  reason = "no check was taken while this pole height was in use"
  note = "placed by its reshot on line 11; reshot: {reason}"
  expect csv_rows(log) == [
    "1,8,,a,1.5,90.3,90,8,508.000,299.958,1012.400,doubtful,508.000,300.000,1012.100,{note}",
    "1,11,,a,1.8,90.3,90,8,508.000,299.958,1012.100,corrected,508.000,300.000,1012.100,"
      + "{reason}; moved for the bump",
  ]
  expect report_lines(log).has("8 1 a {note}")
}

const unchecked_reasons: List<Text> = [
  "no check follows it in its setup",
  "no check was taken while this pole height was in use",
  "over twice as far away as the markers that were checked after it",
  "far from the markers that fixed its station",
]

// The reshot is corrected. What follows it, its pole and its station give it each kind of warning.
test "a placed find gives whichever warning its reshot's own note does, in both outputs" {
  var warnings = Set<Text>()
  for is_free in [false, true] {
    for pole in Pole.all {
      for next in [some(Marker.wall), some(Marker.near), none] {
        var crew = Crew()
        if is_free {
          crew.set_up_free()
          for marker in [Marker.station, :near] { crew.fix(marker) }
        }

        crew.find()
        crew.bump(turn: 0.5)
        for marker in [Marker.wall, :rock] { crew.check(marker) }
        crew.undergo(:new_pole(pole))
        crew.reshoot(1)
        crew.undergo(:new_pole(:usual))
        if next is some(marker) { crew.check(marker) }

        log = crew.log()
        [find, reshot] =
          column(output_of(log, :csv), "note") else panic("there's a find and its reshot")
        reasons = unchecked_reasons.filter(reason => reshot.contains(reason))
        expect find.cut_text("; reshot: ").1 == reasons.first()
        expect find.starts_with("placed by") and report_lines(log).any(line => line.ends_with(find))
        warnings.extend(reasons)
      }
    }
  }

  expect warnings == Set.of(unchecked_reasons)
}
