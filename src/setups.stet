// Splits a log into setups. Each backsight starts one, on the station that was last named.
import ./geometry { Point, Pose, aim }
import ./survey_log { BadLog, Entry, Shot, Sighting, Station }

// A sight of a marker, and the finds that were measured before the next one.
pub data Stretch { sighting: Sighting, finds: List<Shot> = [] }

// The first stretch begins with the backsight, and each of the others with a check.
pub data Setup { station: Station, stretches: List<Stretch> } where stretches.size > 0

spec fn shots_in_entry(entry: Entry) -> [Shot] {
  match entry {
    :station(_) => []
    :backsight(sighting) | :check(sighting) => [sighting.shot]
    :find(shot) => [shot]
  }
}

spec fn shots_in_setup(setup: Setup) -> [Shot] {
  setup.stretches.flat_map(stretch => [stretch.sighting.shot] + stretch.finds)
}

pub fn split(entries: [Entry]) -> List<Setup> {
  // One after another, the setups hold the log's measurements, each once and in order.
  claim if succeeds {
    identical(
      result.flat_map(setup => shots_in_setup(setup)),
      entries.flat_map(entry => shots_in_entry(entry)),
    )
  }

  claim if succeeds {
    result.size == entries.count(entry => entry is :backsight(_))
  }

  var setups = List<Setup>(), latest: Station? = none, is_oriented = false
  for at, entry in entries {
    invariant identical(
      setups.flat_map(setup => shots_in_setup(setup)),
      entries[..at].flat_map(done => shots_in_entry(done)),
    )

    match entry {
      :station(station) => {
        latest = station
        is_oriented = false
      }
      :backsight(sighting) => {
        setups.push(begin(latest, sighting))
        is_oriented = true
      }
      :check(sighting) => {
        if not is_oriented { fail no_backsight(sighting.shot) }
        setups[setups.size - 1].stretches.push(Stretch { sighting })
      }
      :find(shot) => {
        if not is_oriented { fail no_backsight(shot) }
        edit stretches = setups[setups.size - 1].stretches
        stretches[stretches.size - 1].finds.push(shot)
      }
    }
  }

  setups
}

fn begin(latest: Station?, backsight: Sighting) -> Setup {
  line = backsight.shot.line
  station = latest else fail BadLog { line, message: "a backsight needs a setup row before it" }
  if station.point.spot == backsight.marker.spot {
    fail BadLog { line, message: "a backsight to the tripod's own position gives no direction" }
  }

  Setup { station, stretches: [Stretch { sighting: backsight }] }
}

fn no_backsight(shot: Shot) -> BadLog {
  BadLog { line: shot.line, message: "{shot.id} needs a setup row and then a backsight before it" }
}

// Where the log says that the instrument stood.
pub fn Setup.logged_pose(self) -> Pose {
  backsight = @stretches[0].sighting
  aim(@station.point.spot, backsight.shot.reading, backsight.marker.spot)
}

// A measurement's coordinates, with no correction.
pub fn Setup.logged_point(self, shot: Shot) -> Point {
  Point {
    spot: @logged_pose().locate(shot.reading),
    elevation: @station.point.elevation + @station.instrument_height + shot.reading.rise(),
  }
}
