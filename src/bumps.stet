// One move of the tripod, as seen from above.
import ./geometry { Pose, Spot, millimetres }

// A bump shifts a standing tripod by no more than this many millimetres. Beyond that, it was
// carried, or the log names the wrong marker, and a correction would only hide the mistake.
pub const largest_bump = 200

// The tripod's position before and after a bump. With no second marker, a sideways slide looks just
// like a turn, and is taken for one. `reach` is how many metres away the farthest marker that
// confirms the new position is.
pub data Bump { from: Pose, to: Pose, has_second_marker: Bool, reach: F64 }

pub fn Bump.slide(self) -> Int { millimetres(@from.spot.distance_to(@to.spot)) }

// An error in the fitted direction grows with distance, so a fit isn't trusted far past its
// markers.
pub fn Bump.covers(self, spot: Spot) -> Bool { @to.spot.distance_to(spot) <= 2.0 * @reach }
