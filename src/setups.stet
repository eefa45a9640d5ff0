// Splits a log into setups. Each backsight starts one, on the station that was last named, and so
// does each free station.
import ./geometry { Point, Pose, Spot, aim, millimetres }
import ./resection { Resection }
import ./sights { Sight, Tolerance, miss }
import ./survey_log { BadLog, Entry, FreeStation, Shot, Sighting, Station }

const fewest_fixes = 2
const most_fixes = 12

// Where the tripod stands: over a marker, or where its fixes put it.
pub type Stand = known(Station) | free(Resection)

// A sight of a marker, and the finds that were measured before the next one.
pub data Stretch { sighting: Sighting, finds: List<Shot> = [] }

// The opening stretches begin with the backsight or the kept fixes, and the others with a check.
pub data Setup { stand: Stand, stretches: List<Stretch> }
  where 0 < stand.opening_count() <= stretches.size

fn Stand.opening_count(self) -> Int {
  if self is :free(fixed) { fixed.kept.size } else { 1 }
}

spec fn shots_in_entry(entry: Entry) -> [Shot] {
  match entry {
    :station(_) => []
    :free(station) => station.fixes.map(fix => fix.shot)
    :backsight(sighting) | :fix(sighting) | :check(sighting) => [sighting.shot]
    :find(shot) => [shot]
  }
}

spec fn opening_entry(setup: Setup) -> Entry {
  match setup.stand {
    :known(_) => :backsight(setup.stretches[0].sighting)
    :free(fixed) => :free(fixed.station)
  }
}

spec fn shots_in_setup(setup: Setup) -> [Shot] {
  opening = setup.stand.opening_count()
  shots_in_entry(opening_entry(setup))
    + setup.stretches[opening - 1].finds
    + setup.stretches[opening..].flat_map(stretch => [stretch.sighting.shot] + stretch.finds)
}

spec fn find_entries(stretch: Stretch) -> [Entry] { stretch.finds.map(shot => Entry.find(shot)) }

// The rows that a setup stands for.
spec fn setup_entries(setup: Setup) -> [Entry] {
  opening = setup.stand.opening_count()
  [opening_entry(setup)]
    + find_entries(setup.stretches[opening - 1])
    + setup.stretches[opening..].flat_map(
      stretch => [Entry.check(stretch.sighting)] + find_entries(stretch)
    )
}

spec fn Stand.is_solved(self, tolerance: Tolerance) -> Bool {
  if self is :free(fixed) {
    fixed.station.fixes.size >= 2 and identical(fixed, resection.solve(fixed.station, tolerance))
  }
}

// A free station's kept fixes are its first checks, in order and with no find between them.
spec fn opens_with_its_fixes(setup: Setup) -> Bool {
  if setup.stand is :free(fixed) {
    every at, fix in fixed.kept {
      identical(setup.stretches[at].sighting, fix)
        and (at == fixed.kept.size - 1 or setup.stretches[at].finds.size == 0)
    }
  }
}

spec fn start_count(entries: [Entry]) -> Int {
  entries.count(entry => entry is :backsight(_) | :free(_))
}

// The station of the last setup row, unless a free row has come since.
spec fn latest_station(entries: [Entry]) -> Station? {
  last = entries.last() else return none
  match last {
    :station(station) => station
    :free(_) => none
    else => latest_station(entries[..entries.size - 1])
  }
}

// Whether there's a backsight or a free station with no setup row after it.
spec fn ends_oriented(entries: [Entry]) -> Bool {
  last = entries.last() else return false
  match last {
    :station(_) => false
    :backsight(_) | :free(_) => true
    :fix(_) | :check(_) | :find(_) => ends_oriented(entries[..entries.size - 1])
  }
}

spec fn may_follow(earlier: [Entry], entry: Entry) -> Bool {
  match entry {
    :station(_) => true
    :backsight(sighting) =>
      latest_station(earlier) is some(station) and station.point.spot != sighting.marker.spot
    :free(station) => 2 <= station.fixes.size <= 12 and are_on_two_spots(station.fixes)
    :fix(_) => false
    :check(_) | :find(_) => ends_oriented(earlier)
  }
}

spec fn are_on_two_spots(fixes: [Sighting]) -> Bool {
  resection.are_on_two_spots(fixes.map(fix => Sight.of(fix)))
}

// Whether the setup in which these entries end stands on the last station that they name.
spec fn has_its_station(setups: [Setup], entries: [Entry]) -> Bool {
  setup = setups.get(start_count(entries) - 1) else return false
  match setup.stand {
    :known(station) => identical(latest_station(entries), some(station))
    :free(_) => latest_station(entries) is none
  }
}

pub fn split(entries: [Entry], tolerance: Tolerance) -> List<Setup> {
  // One after another, the setups hold the log's measurements, each once and in order.
  claim if succeeds {
    identical(
      result.flat_map(setup => shots_in_setup(setup)),
      entries.flat_map(entry => shots_in_entry(entry)),
    )
  }

  claim if succeeds { result.size == start_count(entries) }

  // Each backsight or free station starts a setup, and each check starts a later stretch.
  // Nothing else starts either.
  claim if succeeds {
    identical(
      result.flat_map(setup => setup_entries(setup)),
      entries.filter(entry => entry is not :station(_)),
    )
  }

  // A measurement's setup has the station and instrument height of the last setup row above it.
  claim if succeeds {
    every at, entry in entries {
      if entry is not :station(_) { has_its_station(result, entries[..at + 1]) }
    }
  }

  // A free station's position comes from its own fixes alone, and those are its first checks.
  claim if succeeds {
    every setup in result {
      setup.stand.is_solved(tolerance) and opens_with_its_fixes(setup)
    }
  }

  // A log is refused just if a measurement has no station or no direction, a fix is out of place,
  // or a free station hasn't the fixes that it needs.
  claim succeeds == every at, entry in entries { may_follow(entries[..at], entry) }

  var setups = List<Setup>(), latest: Station? = none, is_oriented = false
  for at, entry in entries {
    invariant identical(
      setups.flat_map(setup => shots_in_setup(setup)),
      entries[..at].flat_map(done => shots_in_entry(done)),
    )
    invariant identical(
      setups.flat_map(setup => setup_entries(setup)),
      entries[..at].filter(done => done is not :station(_)),
    )
    invariant setups.size == start_count(entries[..at])
    invariant identical(latest, latest_station(entries[..at]))
    invariant is_oriented == ends_oriented(entries[..at])
    invariant if is_oriented { has_its_station(setups, entries[..at]) }
    invariant every done in 0..at {
      if entries[done] is not :station(_) { has_its_station(setups, entries[..done + 1]) }
    }

    invariant every done in 0..at { may_follow(entries[..done], entries[done]) }

    spec earlier = setups.flat_map(setup => setup_entries(setup))
    match entry {
      :station(station) => {
        latest = station
        is_oriented = false
      }
      :backsight(sighting) => {
        station = latest else fail no_station(sighting.shot, setups)
        setups.push(begin(station, sighting))
        is_oriented = true
      }
      :free(station) => {
        setups.push(begin_free(station, tolerance))
        latest = none
        is_oriented = true
      }
      :fix(sighting) => fail BadLog {
        line: sighting.shot.line,
        message: "a fix has to follow a free row, before any find or check",
      }
      :check(sighting) => {
        if not is_oriented { fail no_backsight(sighting.shot) }
        setups[setups.size - 1].add_check(sighting)
        prove identical(setups.flat_map(setup => setup_entries(setup)), earlier + [entry])
      }
      :find(shot) => {
        if not is_oriented { fail no_backsight(shot) }
        setups[setups.size - 1].add_find(shot)
        prove identical(setups.flat_map(setup => setup_entries(setup)), earlier + [entry])
      }
    }
  }

  setups
}

fn begin(station: Station, backsight: Sighting) -> Setup {
  line = backsight.shot.line
  if station.point.spot == backsight.marker.spot {
    fail BadLog { line, message: "a backsight to the tripod's own position gives no direction" }
  }

  Setup { stand: :known(station), stretches: [Stretch { sighting: backsight }] }
}

fn begin_free(station: FreeStation, tolerance: Tolerance) -> Setup {
  claim succeeds == may_follow([], :free(station))
  claim if succeeds {
    result.stand.is_solved(tolerance)
      and opens_with_its_fixes(result)
      and identical(setup_entries(result), [Entry.free(station)])
      and identical(shots_in_setup(result), shots_in_entry(:free(station)))
  }

  claim if succeeds {
    result.stand is :free(fixed)
      and identical(fixed.station, station)
      and result.stretches.size == fixed.kept.size
      and every stretch in result.stretches { stretch.finds.size == 0 }
  }

  line = station.line
  count = station.fixes.size
  if not (fewest_fixes <= count <= most_fixes) {
    fail BadLog {
      line,
      message: "a free station needs {fewest_fixes} to {most_fixes} fixes, not {count}",
    }
  }

  if resection.are_on_one_spot(resection.sights_of(station.fixes)) {
    fail BadLog { line, message: "fixes that are all on one spot give no direction" }
  }

  fixed = resection.solve(station, tolerance)
  stretches = fixed.kept.map(sighting => Stretch { sighting })
  Setup { stand: :free(fixed), stretches }
}

fn Setup.add_check(edit self, sighting: Sighting) {
  claim if opens_with_its_fixes(old self) { opens_with_its_fixes(self) }
  claim identical(shots_in_setup(self), shots_in_setup(old self) + [sighting.shot])
  claim identical(setup_entries(self), setup_entries(old self) + [Entry.check(sighting)])

  @stretches.push(Stretch { sighting })
}

fn Setup.add_find(edit self, shot: Shot) {
  claim if opens_with_its_fixes(old self) { opens_with_its_fixes(self) }
  claim identical(shots_in_setup(self), shots_in_setup(old self) + [shot])
  claim identical(setup_entries(self), setup_entries(old self) + [Entry.find(shot)])

  @stretches[@stretches.size - 1].finds.push(shot)
}

fn no_station(backsight: Shot, earlier: [Setup]) -> BadLog {
  reason = if earlier.last()?.stand is some(:free(_)) { ", not a free row" } else { "" }
  BadLog { line: backsight.line, message: "a backsight needs a setup row before it{reason}" }
}

fn no_backsight(shot: Shot) -> BadLog {
  BadLog { line: shot.line, message: "{shot.id} needs a setup row and then a backsight before it" }
}

// Whether two setups have the same angles and distances, from the same spots to the same markers.
// Any of their heights may differ.
pub spec fn Setup.has_same_plan(self, other: Setup) -> Bool {
  @stand.has_same_plan(other.stand)
    and @stretches.size == other.stretches.size
    and every at, stretch in @stretches { stretch.has_same_plan(other.stretches[at]) }
}

pub spec fn Stand.has_same_plan(self, other: Stand) -> Bool {
  match self {
    :known(ours) => other is :known(theirs) and identical(ours.point.spot, theirs.point.spot)
    :free(ours) => other is :free(theirs)
      and identical(ours.pose, theirs.pose)
      and ours.suspect == theirs.suspect
  }
}

pub spec fn Stretch.has_same_plan(self, other: Stretch) -> Bool {
  identical(@sighting.shot.reading, other.sighting.shot.reading)
    and identical(@sighting.marker.spot, other.sighting.marker.spot)
    and @sighting.shot.id == other.sighting.shot.id
    and @finds.size == other.finds.size
    and every at, find in @finds { identical(find.reading, other.finds[at].reading) }
}

// Whatever heights are typed for its fixes, a free station begins a setup with the same plan.
pub proof fn fixes_give_one_plan(a: FreeStation, b: FreeStation, tolerance: Tolerance) {
  require a.fixes.size >= 2, resection.have_same_plan(a.fixes, b.fixes)
  require resection.solve(a, tolerance) returns _, resection.solve(b, tolerance) returns _
  claim if begin_free(a, tolerance) returns ours and begin_free(b, tolerance) returns theirs {
    ours.has_same_plan(theirs)
  }

  resection.heights_are_ignored(a, b, tolerance)
}

// Whether the instrument's position is sure enough to judge checks by. Over a marker, it always is.
pub fn Setup.is_settled(self) -> Bool {
  if @stand is :free(fixed) { fixed.is_settled() } else { true }
}

// Whether this is a sight of a marker that the station's fixes cast doubt on.
pub fn Setup.suspects(self, sighting: Sighting) -> Bool {
  @stand is :free(fixed) and fixed.suspect is some(id) and id == sighting.marker_id()
}

pub fn Setup.is_far_from_fixes(self, spot: Spot) -> Bool {
  @stand is :free(fixed) and not fixed.covers(spot)
}

// Where the log says that the instrument stood.
pub fn Setup.logged_pose(self) -> Pose {
  backsight = @stretches[0].sighting
  match @stand {
    :known(station) => aim(station.point.spot, backsight.shot.reading, backsight.marker.spot)
    :free(fixed) => fixed.pose
  }
}

pub fn Setup.instrument_elevation(self) -> F64 {
  match @stand {
    :known(station) => station.point.elevation + station.instrument_height
    :free(fixed) => fixed.elevation
  }
}

// A measurement's coordinates, with no correction.
pub fn Setup.logged_point(self, shot: Shot) -> Point {
  Point {
    spot: @logged_pose().locate(shot.reading),
    elevation: @instrument_elevation() + shot.reading.rise(shot.pole),
  }
}

// How many millimetres a sighting lands beside its marker, and above it, with no correction.
pub data Landing { sideways: Int, up: Int }

pub fn Setup.landing(self, sighting: Sighting) -> Landing {
  Landing {
    sideways: miss(@logged_pose(), Sight.of(sighting)),
    up: millimetres(sighting.height_miss(@instrument_elevation())),
  }
}

// Whether a check that lands so is a good one.
pub fn Setup.is_good(self, landing: Landing, tolerance: Tolerance) -> Bool {
  @is_settled() and landing.sideways <= tolerance and landing.up.abs() <= tolerance
}
