// Judges each find by the checks on either side of it, and proposes corrections.
//
// This file has the code and its claims, and rules/judging has every spec function that those use.
// Each other part proves further rules from those claims, and has the spec functions just for them.
part rules/judging, rules/doubt, rules/sideways

import ./bumps { Bump }
import ./geometry { Point, Pose, Spot, millimetres }
import ./heights { Level }
import ./movement { Footing }
import ./setups { Landing, Setup, Stretch }
import ./sights { Sight, Tolerance, miss }
import ./survey_log { Shot, Sighting }

// `steady_range` is how many millimetres away this check and the later ones bear out the direction.
pub data Check {
  sighting: Sighting,
  landing: Landing,
  is_good: Bool,
  footing: Footing,
  level: Level,
  steady_range: Int?,
}

// Both outputs print these names, and the report counts them in this order.
pub type Status = good | corrected | unchecked | doubtful

// Why the checks don't vouch for a find.
pub type Caveat = doubt(Doubt) | warning(Warning)

// A reason that makes a find doubtful.
pub type Doubt =
  | fixes_disagree
  | before_bad_check
  | after_bad_check
  | inconclusive
  | pole_changed
  | height_unclear
  | marker_too_near

// A reason that leaves a find unchecked, unless it's corrected.
pub type Warning = no_later_check | pole_not_checked | checks_too_near | far_from_markers

// The corrected position, and what went into it. `sunk` and `pole_miss` are in metres.
pub data Proposal { point: Point, bump: Bump?, sunk: F64, pole_miss: F64? }

// The reshot that gave a find its proposal, with its own warning, or else the find's last reshot.
pub type Reshot = placing(Frozen<Shot>, Warning?) | noted(Frozen<Shot>)

// If the find may have come before or after a fault, `proposal` takes it to be after. `fallback` is
// where it lay otherwise, if that also differs from `logged` because of an earlier fault.
// This module goes by the checks alone, and leaves `reshot` for `reshots.apply` to fill in.
pub data Find {
  shot: Shot,
  logged: Point,
  proposal: Proposal?,
  fallback: Point?,
  caveat: Caveat?,
  reshot: Reshot? = none,
}

pub fn Find.status(self) -> Status {
  if @caveat is some(:doubt(_)) { return :doubtful }
  if @proposal is not none { :corrected } else if @caveat is not none { :unchecked } else { :good }
}

pub fn Find.warning(self) -> Warning? {
  if @caveat is some(:warning(warning)) { warning } else { none }
}

// `checks[i]` and `finds[i]` are those of the setup's stretch `i`. An unsettled station has no
// `checks`, since a miss from there is evidence of nothing.
pub data Review { setup: Setup, checks: List<Check>?, finds: List<List<Find>> }
  where finds.size == setup.stretches.size,
    if checks is some(judged) {
      setup.is_settled() and judged.size == finds.size
    } else {
      not setup.is_settled()
    }

pub fn review_all(setups: [Setup], tolerance: Tolerance) -> List<Review> {
  // Each setup is reviewed just as if it were the only one.
  claim result.size == setups.size
  claim every at, setup in setups { identical(result[at], review(setup, tolerance)) }

  setups.map(setup => review(setup, tolerance))
}

fn review(setup: Setup, tolerance: Tolerance) -> Review {
  claim identical(result.setup, setup)

  // Every find is reported once, with its readings and its uncorrected position.
  claim result.finds.size == setup.stretches.size
  claim every at, stretch in setup.stretches {
    result.finds[at].size == stretch.finds.size and every index, find in result.finds[at] {
      identical(find.shot, stretch.finds[index])
        and identical(find.logged, setup.logged_point(find.shot))
    }
  }

  // Whatever its checks show, an unsettled station's finds are doubtful, and get no proposal.
  claim if not setup.is_settled() {
    every finds in result.finds {
      every find in finds { find.is_unsettled() }
    }
  }

  // The finds between a good check and a bad one are doubtful.
  claim every at in 0..result.finds.size - 1 {
    if is_good_check(setup, at, tolerance) and not is_good_check(setup, at + 1, tolerance) {
      every find in result.finds[at] { find.status() == :doubtful }
    }
  }

  // Nobody is told that a find is good unless the next check was.
  claim every at, finds in result.finds {
    every find in finds {
      if find.status() == :good { is_good_check(setup, at + 1, tolerance) }
    }
  }

  // Nor unless a later check landed on a marker that was far enough away to show a turn.
  claim every at, finds in result.finds {
    every find in finds {
      if find.status() == :good {
        any later in at + 1..setup.stretches.size {
          shows_direction(setup, later, find.shot, tolerance)
        }
      }
    }
  }

  // Nor if it's far from the markers that fixed its station.
  claim every finds in result.finds {
    every find in finds { find.is_flagged_if_far(setup) }
  }

  // Good work is left alone.
  claim if every stretch in setup.stretches {
    lands_on_marker(setup, stretch.sighting, tolerance)
  } {
    every finds in result.finds {
      every find in finds { find.is_left_alone() }
    }
  }

  // Checks that only miss in height never move a find sideways.
  claim if movement.every_check_fits(setup, tolerance) {
    every finds in result.finds {
      every find in finds { find.keeps_its_spot() }
    }
  }

  // Every check of a settled station is reported once, with what it showed about the tripod.
  claim (result.checks is not none) == setup.is_settled()
  claim if result.checks is some(checks) {
    checks.size == setup.stretches.size and every at, check in checks {
      identical(check.sighting, setup.stretches[at].sighting)
        and identical(check.footing, movement.follow(setup, tolerance)[at])
    }
  }

  // A find's east and north come from its readings and the tripod's position alone.
  claim if result.checks is some(checks) {
    every at, finds in result.finds {
      every find in finds {
        find.is_located_by(checks[at].footing, checks.get(at + 1)?.footing)
      }
    }
  }

  // The finds before a bump, and on both sides of a check that shows nothing, are doubtful.
  claim if result.checks is some(checks) {
    every at, finds in result.finds {
      every find in finds {
        find.is_doubted_by(checks[at].footing, checks.get(at + 1)?.footing)
      }
    }
  }

  if not setup.is_settled() {
    return Review { setup, checks: none, finds: doubt_every_find(setup) }
  }

  footings = movement.follow(setup, tolerance)
  levels = heights.explain(setup, footings, tolerance)
  sights = movement.sights_of(setup)
  farthest = movement.farthest_steady_checks(footings, sights)
  checks = List.filled_by(setup.stretches.size, at => {
    range = farthest[at].map(later => sights[later].reading.range())
    measure(setup, setup.stretches[at].sighting, footings[at], levels[at], range, tolerance)
  })

  finds = List.filled_by(checks.size, at => {
    judge_stretch(setup, setup.stretches[at], checks[at], checks.get(at + 1))
  })

  // This lets the claims above use those of `judge_stretch` without a long search.
  prove every at, judged in finds {
    every find in judged {
      find.is_located_by(checks[at].footing, checks.get(at + 1)?.footing)
    }
  }

  // So does this, for the claim that every find is reported once.
  prove every at, judged in finds {
    judged.size == setup.stretches[at].finds.size and every index, find in judged {
      identical(find.shot, setup.stretches[at].finds[index])
        and identical(find.logged, setup.logged_point(find.shot))
    }
  }

  // Before any bump, a steady range is that of a check that lands with no correction.
  prove every at, check in checks {
    if check.footing.bump is none and check.steady_range is some(range) {
      any later in at..checks.size {
        sight = Sight.of(setup.stretches[later].sighting)
        miss(setup.logged_pose(), sight) <= tolerance and sight.reading.range() == range
      }
    }
  }

  Review { setup, checks, finds }
}

fn doubt_every_find(setup: Setup) -> List<List<Find>> {
  setup.stretches.map(stretch => stretch.finds.map(shot => {
    logged = setup.logged_point(shot)
    Find { shot, logged, proposal: none, fallback: none, caveat: :doubt(:fixes_disagree) }
  }))
}

fn measure(
  setup: Setup,
  sighting: Sighting,
  footing: Footing,
  level: Level,
  steady_range: Int?,
  tolerance: Tolerance,
) -> Check {
  claim result.is_good == lands_on_marker(setup, sighting, tolerance)

  landing = setup.landing(sighting)
  is_good = setup.is_good(landing, tolerance)
  Check { sighting, landing, is_good, footing, level, steady_range }
}

// Whether this check is the first to show that something went wrong.
pub fn Check.shows_new_fault(self) -> Bool {
  @footing.finding == :bumped
    or @footing.finding.is_off_marker()
    or (@level.fault is some(fault) and fault.is_new)
}

// A turn that's too slight to show on a near marker can still put a distant find far out.
fn Check.covers(self, shot: Shot) -> Bool {
  @steady_range is some(range) and shot.reading.range() <= 2 * range
}

// The checks on either side of a find. It shares a check's pole if no other height was typed
// between the two.
type Neighbors { before: Check, after: Check?, shares_before: Bool, shares_after: Bool }

fn judge_stretch(setup: Setup, stretch: Stretch, before: Check, after: Check?) -> List<Find> {
  claim every find in result { find.follows_from(before, after) }
  claim every find in result { find.is_covered_by(after) }
  claim every find in result { find.is_flagged_if_far(setup) }
  claim every find in result { find.is_doubted_by(before.footing, after?.footing) }
  claim every find in result { find.is_located_by(before.footing, after?.footing) }

  finds = stretch.finds[..]
  pole_before = before.sighting.shot.pole
  pole_after = after?.sighting.shot.pole
  first_unlike_before = finds.find_where(shot => shot.pole != pole_before) else finds.size
  last_unlike_after = finds.find_last_where(shot => pole_after != shot.pole) else -1
  List.filled_by(finds.size, at => {
    shares_before = at < first_unlike_before
    shares_after = at > last_unlike_after
    judge(setup, finds[at], Neighbors { before, after, shares_before, shares_after })
  })
}

fn judge(setup: Setup, shot: Shot, neighbors: Neighbors) -> Find {
  claim result.follows_from(neighbors.before, neighbors.after)
  claim result.is_covered_by(neighbors.after)
  claim result.is_flagged_if_far(setup)
  claim result.is_doubted_by(neighbors.before.footing, neighbors.after?.footing)
  claim result.is_located_by(neighbors.before.footing, neighbors.after?.footing)

  logged = setup.logged_point(shot)
  proposal = neighbors.propose(shot, logged)
  var caveat = neighbors.caveat(shot, proposal)
  if caveat is none and setup.is_far_from_fixes((proposal?.point else logged).spot) {
    caveat = :warning(:far_from_markers)
  }

  earlier = if caveat is some(:doubt(:before_bad_check | :inconclusive)) {
    neighbors.propose_by_earlier_check(shot, logged)?.point
  } else {
    none
  }

  fallback = if earlier == proposal?.point { none } else { earlier }
  Find { shot, logged, proposal, fallback, caveat }
}

// Where the find is if the tripod already stood as it did at the next check.
fn Neighbors.propose(self, shot: Shot, logged: Point) -> Proposal? {
  latest = @after else @before
  correct(shot, logged, latest.footing.latest_possible_bump(), latest.level.sunk, @pole_miss())
}

fn Neighbors.propose_by_earlier_check(self, shot: Shot, logged: Point) -> Proposal? {
  correct(shot, logged, @before.footing.bump, @before.level.sunk, @earlier_pole_miss())
}

fn correct(shot: Shot, logged: Point, bump: Bump?, sunk: F64, pole_miss: F64?) -> Proposal? {
  if bump is none and sunk == 0.0 and pole_miss is none { return none }

  spot = if bump is some(moved) { moved.to.locate(shot.reading) } else { logged.spot }
  elevation = logged.elevation - sunk - (pole_miss else 0.0)
  Proposal { point: Point { spot, elevation }, bump, sunk, pole_miss }
}

fn Neighbors.pole_miss(self) -> F64? {
  if @shares_after and @after is some(next) and next.level.fault is not none {
    return next.level.pole_miss()
  }

  // The instrument's new height takes in any miss that was unclear until then.
  if @before.level.fault?.cause is some(:unclear) and @after?.level.fault?.cause is some(:tripod) {
    return none
  }

  @earlier_pole_miss()
}

fn Neighbors.earlier_pole_miss(self) -> F64? {
  if @shares_before { @before.level.pole_miss() } else { none }
}

fn Neighbors.caveat(self, shot: Shot, proposal: Proposal?) -> Caveat? {
  if @doubt(proposal) is some(doubt) { return :doubt(doubt) }
  :warning(try @warning(shot))
}

fn Neighbors.doubt(self, proposal: Proposal?) -> Doubt? {
  if @after is some(next) {
    // A bad check only vouches for a find if it repeats a fault that the find is corrected for.
    if not next.is_good and (@before.is_good or proposal is none) { return :before_bad_check }
    if next.shows_new_fault() { return :before_bad_check }
    if next.footing.finding == :inconclusive { return :inconclusive }
  }

  if @before.footing.finding.is_off_marker() { return :after_bad_check }
  if @before.footing.finding == :inconclusive { return :inconclusive }
  if @height_doubt() is some(doubt) { return doubt }
  if proposal is some(proposed)
      and proposed.bump is some(bump)
      and not bump.covers(proposed.point.spot) {
    return :marker_too_near
  }

  none
}

fn Neighbors.warning(self, shot: Shot) -> Warning? {
  next = @after else return :no_later_check
  if not @shares_before and not @shares_after { return :pole_not_checked }
  if next.covers(shot) { none } else { :checks_too_near }
}

fn Neighbors.height_doubt(self) -> Doubt? {
  fault = try @before.level.fault
  if fault.cause == :tripod { return none }
  if @shares_before and @shares_after and @after?.level.fault is none { return :pole_changed }
  if fault.cause == :unclear and not @shares_before and not @shares_after { return :height_unclear }
  none
}
