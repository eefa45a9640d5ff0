// Says when fixes agree, and proves that no height has a say in where a free station stands.
part of resection

pub spec fn are_on_two_spots(sights: [Sight]) -> Bool {
  any one in sights {
    any other in sights { millimetres(one.marker.distance_to(other.marker)) > 0 }
  }
}

// A marker is suspect just if its fix was left out, and it has no kept fix.
spec fn Resection.has_its_suspect(self) -> Bool {
  at = @left_out else return @suspect is none
  fix = @station.fixes.get(at) else return false
  if any kept in @kept { kept.shot.id.trim() == fix.shot.id.trim() } {
    @suspect is none
  } else {
    @suspect is some(id) and id == fix.shot.id.trim()
  }
}

// Whether two lists of fixes differ in nothing that shows from above. Any heights may differ.
pub spec fn have_same_plan(ours: [Sighting], theirs: [Sighting]) -> Bool {
  ours.size == theirs.size and every at, fix in ours {
    identical(fix.shot.reading, theirs[at].shot.reading)
      and identical(fix.marker.spot, theirs[at].marker.spot)
      and fix.shot.id == theirs[at].shot.id
  }
}

pub proof fn heights_are_ignored(a: FreeStation, b: FreeStation, tolerance: Tolerance) {
  require a.fixes.size >= 2, have_same_plan(a.fixes, b.fixes)
  require solve(a, tolerance) returns _, solve(b, tolerance) returns _

  spec ours = solve(a, tolerance)
  spec theirs = solve(b, tolerance)
  claim ours.left_out == theirs.left_out and have_same_plan(ours.kept, theirs.kept)
  claim identical(ours.pose, theirs.pose) and ours.suspect == theirs.suspect

  prove identical(sights_of(a.fixes), sights_of(b.fixes))
  suspects_agree(ours, theirs)
}

proof fn suspects_agree(ours: Resection, theirs: Resection) {
  require ours.has_its_suspect(), theirs.has_its_suspect(), ours.left_out == theirs.left_out
  require have_same_plan(ours.station.fixes, theirs.station.fixes)
  require have_same_plan(ours.kept, theirs.kept)
  claim ours.suspect == theirs.suspect
}
