// Splits a log into setups. Each backsight starts one, on the station that was last named.
import ./geometry { Point, Pose, aim }
import ./survey_log { BadLog, Entry, Shot, Sighting, Station }

// A sight of a marker, and the finds that were measured before the next one.
pub data Stretch { sighting: Sighting, finds: List<Shot> = [] }

// The first stretch begins with the backsight, and each of the others with a check.
pub data Setup { station: Station, stretches: List<Stretch> } where stretches.size > 0

spec fn shots_in_entry(entry: Entry) -> [Shot] {
  match entry {
    :station(_) => []
    :backsight(sighting) | :check(sighting) => [sighting.shot]
    :find(shot) => [shot]
  }
}

spec fn shots_in_setup(setup: Setup) -> [Shot] {
  setup.stretches.flat_map(stretch => [stretch.sighting.shot] + stretch.finds)
}

// The rows that a stretch stands for.
spec fn stretch_entries(stretch: Stretch, is_first: Bool) -> [Entry] {
  sight = if is_first { Entry.backsight(stretch.sighting) } else { Entry.check(stretch.sighting) }
  [sight] + stretch.finds.map(shot => Entry.find(shot))
}

spec fn setup_entries(setup: Setup) -> [Entry] {
  stretch_entries(setup.stretches[0], true)
    + setup.stretches[1..].flat_map(stretch => stretch_entries(stretch, false))
}

spec fn backsight_count(entries: [Entry]) -> Int { entries.count(entry => entry is :backsight(_)) }

spec fn latest_station(entries: [Entry]) -> Station? {
  last = entries.last() else return none
  if last is :station(station) { station } else { latest_station(entries[..entries.size - 1]) }
}

// Whether there's a backsight with no setup row after it.
spec fn ends_oriented(entries: [Entry]) -> Bool {
  last = entries.last() else return false
  match last {
    :station(_) => false
    :backsight(_) => true
    :check(_) | :find(_) => ends_oriented(entries[..entries.size - 1])
  }
}

spec fn may_follow(earlier: [Entry], entry: Entry) -> Bool {
  match entry {
    :station(_) => true
    :backsight(sighting) =>
      latest_station(earlier) is some(station) and station.point.spot != sighting.marker.spot
    :check(_) | :find(_) => ends_oriented(earlier)
  }
}

// Whether the setup in which these entries end stands on the last station that they name.
spec fn has_its_station(setups: [Setup], entries: [Entry]) -> Bool {
  setups.get(backsight_count(entries) - 1) is some(setup)
    and identical(latest_station(entries), some(setup.station))
}

pub fn split(entries: [Entry]) -> List<Setup> {
  // One after another, the setups hold the log's measurements, each once and in order.
  claim if succeeds {
    identical(
      result.flat_map(setup => shots_in_setup(setup)),
      entries.flat_map(entry => shots_in_entry(entry)),
    )
  }

  claim if succeeds {
    result.size == entries.count(entry => entry is :backsight(_))
  }

  // Each backsight starts a setup, each check starts a stretch, and nothing else starts either.
  claim if succeeds {
    identical(
      result.flat_map(setup => setup_entries(setup)),
      entries.filter(entry => entry is not :station(_)),
    )
  }

  // A measurement's setup has the station and instrument height of the last setup row above it.
  claim if succeeds {
    every at, entry in entries {
      if entry is not :station(_) { has_its_station(result, entries[..at + 1]) }
    }
  }

  // A log is refused just if a measurement has no station or no direction.
  claim succeeds == every at, entry in entries { may_follow(entries[..at], entry) }

  var setups = List<Setup>(), latest: Station? = none, is_oriented = false
  for at, entry in entries {
    invariant identical(
      setups.flat_map(setup => shots_in_setup(setup)),
      entries[..at].flat_map(done => shots_in_entry(done)),
    )
    invariant identical(
      setups.flat_map(setup => setup_entries(setup)),
      entries[..at].filter(done => done is not :station(_)),
    )
    invariant setups.size == backsight_count(entries[..at])
    invariant identical(latest, latest_station(entries[..at]))
    invariant is_oriented == ends_oriented(entries[..at])
    invariant if is_oriented { has_its_station(setups, entries[..at]) }
    invariant every done in 0..at {
      if entries[done] is not :station(_) { has_its_station(setups, entries[..done + 1]) }
    }

    invariant every done in 0..at { may_follow(entries[..done], entries[done]) }

    match entry {
      :station(station) => {
        latest = station
        is_oriented = false
      }
      :backsight(sighting) => {
        setups.push(begin(latest, sighting))
        is_oriented = true
      }
      :check(sighting) => {
        if not is_oriented { fail no_backsight(sighting.shot) }
        setups[setups.size - 1].add_check(sighting)
      }
      :find(shot) => {
        if not is_oriented { fail no_backsight(shot) }
        setups[setups.size - 1].add_find(shot)
      }
    }
  }

  setups
}

fn begin(latest: Station?, backsight: Sighting) -> Setup {
  line = backsight.shot.line
  station = latest else fail BadLog { line, message: "a backsight needs a setup row before it" }
  if station.point.spot == backsight.marker.spot {
    fail BadLog { line, message: "a backsight to the tripod's own position gives no direction" }
  }

  Setup { station, stretches: [Stretch { sighting: backsight }] }
}

fn Setup.add_check(edit self, sighting: Sighting) {
  claim identical(shots_in_setup(self), shots_in_setup(old self) + [sighting.shot])
  claim identical(setup_entries(self), setup_entries(old self) + [Entry.check(sighting)])

  @stretches.push(Stretch { sighting })
}

fn Setup.add_find(edit self, shot: Shot) {
  claim identical(shots_in_setup(self), shots_in_setup(old self) + [shot])
  claim identical(setup_entries(self), setup_entries(old self) + [Entry.find(shot)])

  @stretches[@stretches.size - 1].finds.push(shot)
}

fn no_backsight(shot: Shot) -> BadLog {
  BadLog { line: shot.line, message: "{shot.id} needs a setup row and then a backsight before it" }
}

// Whether two setups have the same angles and distances, from and to the same spots. Any of their
// heights may differ.
pub spec fn Setup.has_same_plan(self, other: Setup) -> Bool {
  identical(@station.point.spot, other.station.point.spot)
    and @stretches.size == other.stretches.size
    and every at, stretch in @stretches { stretch.has_same_plan(other.stretches[at]) }
}

pub spec fn Stretch.has_same_plan(self, other: Stretch) -> Bool {
  identical(@sighting.shot.reading, other.sighting.shot.reading)
    and identical(@sighting.marker.spot, other.sighting.marker.spot)
    and @finds.size == other.finds.size
    and every at, find in @finds { identical(find.reading, other.finds[at].reading) }
}

// Where the log says that the instrument stood.
pub fn Setup.logged_pose(self) -> Pose {
  backsight = @stretches[0].sighting
  aim(@station.point.spot, backsight.shot.reading, backsight.marker.spot)
}

// A measurement's coordinates, with no correction.
pub fn Setup.logged_point(self, shot: Shot) -> Point {
  Point {
    spot: @logged_pose().locate(shot.reading),
    elevation: @station.point.elevation + @station.instrument_height + shot.reading.rise(shot.pole),
  }
}
