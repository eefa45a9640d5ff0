// A sight of a marker as seen from above, and how far it misses.
import ./geometry { Pose, Reading, Spot, millimetres }
import ./survey_log { Sighting }

// How many millimetres a good check may miss its marker by.
pub type Tolerance = Int where it >= 1, "should be at least 1 mm"

// A sighting with no heights in it. `is_suspect` says that its marker's fix was left out, which is
// only known once the fixes have been fitted.
pub data Sight { reading: Reading, marker: Spot, is_suspect: Bool }

pub fn Sight.of(sighting: Sighting, is_suspect: Bool = false) -> Sight {
  Sight { reading: sighting.shot.reading, marker: sighting.marker.spot, is_suspect }
}

// How far a sight lands from its marker, in millimetres.
pub fn miss(pose: Pose, sight: Sight) -> Int {
  millimetres(pose.locate(sight.reading).distance_to(sight.marker))
}

pub spec fn all_fit(pose: Pose, sights: [Sight], tolerance: Tolerance) -> Bool {
  every sight in sights { miss(pose, sight) <= tolerance }
}
