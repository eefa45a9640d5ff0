// Proves how far the doubt about a bump reaches, and that the next check bears out the rest.
part of review

spec fn Check.may_follow(self, bump: Bump, tolerance: Tolerance) -> Bool {
  @footing.may_follow(bump, Sight.of(@sighting), tolerance)
}

// A find before a bump is doubtful if each check between them fits the bumped position too, or is
// off its marker.
pub proof fn doubt_reaches_back(setup: Setup, tolerance: Tolerance, at: Int, bad: Int, bump: Bump) {
  require review(setup, tolerance) returns _
  require 0 <= at < bad < setup.stretches.size

  spec reviewed = review(setup, tolerance)
  claim if reviewed.checks is some(checks)
      and checks[bad].footing.finding == :bumped
      and identical(checks[bad].footing.bump, some(bump))
      and every between in at + 1..bad { checks[between].may_follow(bump, tolerance) } {
    every find in reviewed.finds[at] { find.status() == :doubtful }
  }

  checks = reviewed.checks else return
  footing = checks[bad].footing
  footings = movement.follow(setup, tolerance)
  sights = movement.sights_of(setup)
  prove every index, check in checks {
    identical(check.footing, footings[index])
      and identical(Sight.of(check.sighting, setup.suspects(check.sighting)), sights[index])
  }

  if footing.finding == :bumped
      and identical(footing.bump, some(bump))
      and every between in at + 1..bad { checks[between].may_follow(bump, tolerance) } {
    prove identical(footing, footings[bad])
    prove movement.casts_doubt(bump, bad, footings, sights, tolerance)
    prove every between in at + 1..bad {
      footings[between].may_follow(bump, sights[between], tolerance)
    }

    prove every find in reviewed.finds[at] { find.is_doubted_by(footings[at], footings[at + 1]) }
  }
}

spec fn Find.is_borne_out_by(self, sight: Sight, logged: Pose, tolerance: Tolerance) -> Bool {
  pose = movement.pose_after(@proposal?.bump, logged)
  identical(@best_spot(), pose.locate(@shot.reading)) and miss(pose, sight) <= tolerance
}

// Nobody is told to trust a find's east and north, unless its correction, or the lack of one, puts
// the next check on its marker.
pub proof fn next_check_bears_it_out(setup: Setup, tolerance: Tolerance, at: Int) {
  require review(setup, tolerance) returns _
  require 0 <= at < setup.stretches.size - 1

  spec next = Sight.of(setup.stretches[at + 1].sighting)
  claim every find in review(setup, tolerance).finds[at] {
    find.status() == :doubtful or find.is_borne_out_by(next, setup.logged_pose(), tolerance)
  }

  reviewed = review(setup, tolerance)
  checks = reviewed.checks else return
  before = checks[at].footing
  after = checks[at + 1].footing
  prove after.is_true_of(next, before.bump, setup.logged_pose(), tolerance)
  prove every find in reviewed.finds[at] {
    find.status() == :doubtful or find.is_borne_out_by(next, setup.logged_pose(), tolerance)
  } by {
    prove find.is_doubted_by(before, after) and find.is_located_by(before, after)
    prove identical(find.logged, setup.logged_point(find.shot))
    prove identical(find.logged.spot, setup.logged_pose().locate(find.shot.reading))
  }
}
