// Puts positions and verdicts into words, for every kind of output.
import ./geometry { Point, millimetres }
import ./review { Caveat, Doubt, Find, Proposal, Warning }
import ./setups { Stretch }
import ./survey_log { Shot }

pub const fixes_disagree = "the fixes of its station disagree"

pub fn metres(length: F64) -> Text { length.round_to(3).to_fixed(3) }

spec fn shows_point(cells: [Text], found: Point?) -> Bool {
  cells.size == 3
    and if found is some(point) {
      cells[0] == metres(point.spot.east)
        and cells[1] == metres(point.spot.north)
        and cells[2] == metres(point.elevation)
    } else {
      cells[0] == "" and cells[1] == "" and cells[2] == ""
    }
}

// Whether the cells are the find's logged position, its status and its proposed position.
pub spec fn shows_verdict(cells: [Text], find: Find) -> Bool {
  cells.size == 7
    and shows_point(cells[..3], find.logged)
    and cells[3] == find.status().name
    and shows_point(cells[4..], find.proposal?.point)
}

// Three cells, which are empty if there's no point.
pub fn coordinates(found: Point?) -> List<Text> {
  claim shows_point(result, found)

  point = found else return ["", "", ""]
  [metres(point.spot.east), metres(point.spot.north), metres(point.elevation)]
}

// The cells that a find has in both outputs, after its readings.
pub fn verdict_cells(find: Find) -> List<Text> {
  claim shows_verdict(result, find)

  var cells = coordinates(find.logged)
  cells.push(find.status().name)
  cells.append(coordinates(find.proposal?.point))
  cells
}

// Such as "line 12 (09:40)".
pub fn when(shot: Shot) -> Text {
  if shot.time.is_blank() { "line {shot.line}" } else { "line {shot.line} ({shot.time.trim()})" }
}

// Why a find of `stretches[at]` has its status, and whether it was reshot.
pub fn note(find: Find, stretches: [Stretch], at: Int) -> Text {
  var parts = List<Text>()
  if reservation(find, stretches, at) is some(words) { parts.push(words) }
  if find.proposal is some(proposal) and find.reshot is not some(:placing(_, _)) {
    parts.append(changes(proposal))
  }

  if find.reshot is some(:noted(shot)) { parts.push("reshot on {when(shot.value)}") }
  parts.join("; ")
}

// What the checks leave open about a find, if anything, or else the reshot that placed it.
pub fn reservation(find: Find, stretches: [Stretch], at: Int) -> Text? {
  if find.reshot is some(:placing(shot, warning)) {
    passed_on = warning.map(given => "; reshot: {explain_warning(given)}") else ""
    return "placed by its reshot on {when(shot.value)}{passed_on}"
  }

  reason: Text = match try find.caveat {
    :doubt(doubt) => explain_doubt(doubt, stretches, at)
    :warning(warning) => explain_warning(warning)
  }

  fallback = find.fallback else return reason
  "{reason} (if it came before this fault, it lay at {coordinates(fallback).join(" ")})"
}

fn explain_doubt(doubt: Doubt, stretches: [Stretch], at: Int) -> Text {
  before = when(stretches[at].sighting.shot)
  match doubt {
    :fixes_disagree => fixes_disagree
    :before_bad_check => "between the check on {before} and the bad one on {after(stretches, at)}"
    :after_bad_check => "follows the bad check on {before}, which no correction explains"
    :inconclusive => "beside a check that passed, but couldn't have shown the fault"
    :pole_changed =>
      "the pole was put right at some time between {before} and {after(stretches, at)}"
    :height_unclear => "the height fault on {before} may or may not reach this pole height"
    :marker_too_near => "over twice as far away as any marker that fixed the tripod's new position"
  }
}

fn after(stretches: [Stretch], at: Int) -> Text { when(stretches[at + 1].sighting.shot) }

table explain_warning(warning: Warning) -> Str {
  :no_later_check   => "no check follows it in its setup"
  :pole_not_checked => "no check was taken while this pole height was in use"
  :checks_too_near  => "over twice as far away as the markers that were checked after it"
  :far_from_markers => "far from the markers that fixed its station"
}

// A caveat in the few words that fit in the report's table of finds.
pub table short_note(caveat: Caveat) -> Str {
  :doubt(:fixes_disagree)     => "fixes disagree"
  :doubt(:before_bad_check)   => "before bad check"
  :doubt(:after_bad_check)    => "after bad check"
  :doubt(:inconclusive)       => "inconclusive"
  :doubt(:pole_changed)       => "pole changed"
  :doubt(:height_unclear)     => "height unclear"
  :doubt(:marker_too_near)    => "marker too near"
  :warning(:no_later_check)   => "no later check"
  :warning(:pole_not_checked) => "pole not checked"
  :warning(:checks_too_near)  => "checks too near"
  :warning(:far_from_markers) => "far from markers"
}

fn changes(proposal: Proposal) -> List<Text> {
  var parts = List<Text>()
  if proposal.bump is some(bump) {
    assumption = if bump.has_second_marker { "" } else { " (assuming no sideways slide)" }
    parts.push("moved for the bump{assumption}")
  }

  if proposal.sunk != 0.0 {
    parts.push("{lowered(proposal.sunk)} for the instrument's height")
  }

  if proposal.pole_miss is some(miss) { parts.push("{lowered(miss)} for this pole height") }
  parts
}

fn lowered(length: F64) -> Text {
  "{if length > 0.0 { "lowered" } else { "raised" }} {millimetres(length).abs()} mm"
}
