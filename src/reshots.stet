// Once every find is judged, lets a good or corrected reshot place a doubtful one.
part rules/placing

import ./review { Caveat, Find, Proposal, Reshot, Review }

// A reshot with its verdict, and the index of the setup that measured it.
data Repeat { setup: Int, find: Find }

// The reshots of the find on each line, in order.
type RepeatsByLine = Map<Int?, List<Repeat>>

pub fn apply(edit reviews: List<Review>) {
  // Each find gets just what its own reshots call for, and nothing else changes.
  spec judged = old reviews
  claim reviews.size == judged.size
  claim every setup, reviewed in reviews {
    review_results_from(reviewed, judged[setup], setup, repeats_by_line(judged))
  }

  // No find is given a position from another setup, or from a measurement that's in doubt or
  // unchecked. So an unsettled station's finds, which are all doubtful, still have no proposal.
  claim every setup, reviewed in reviews { is_placed_from_within(reviewed, judged[setup]) } by {
    placers_are_in_own_setup(reviewed, judged, setup, repeats_by_line(judged))
  }

  by_line = repeats_by_line(reviews)
  for setup, edit reviewed in reviews { apply_to_setup(edit reviewed, setup, by_line) }
}

fn apply_to_setup(edit reviewed: Review, setup: Int, by_line: RepeatsByLine) {
  claim review_results_from(reviewed, old reviewed, setup, by_line)

  for edit finds in reviewed.finds { apply_to_stretch(edit finds, setup, by_line) }
}

fn apply_to_stretch(edit finds: List<Find>, setup: Int, by_line: RepeatsByLine) {
  claim stretch_results_from(finds, old finds, setup, by_line)

  for edit find in finds {
    if by_line.get(find.shot.line) is some(repeats) { apply_to_find(edit find, setup, repeats) }
  }
}

fn repeats_by_line(reviews: [Review]) -> RepeatsByLine {
  claim is_index_of(result, reviews)

  var repeats = List<Repeat>()
  for setup, reviewed in reviews {
    invariant identical(repeats, all_repeats(reviews, setup))

    repeats.append(reviewed.finds.flat_map(finds => {
      finds.filter(find => find.shot.repeats is not none).map(find => Repeat { setup, find })
    }))
  }

  repeats.group_by(repeat => repeat.find.shot.repeats)
}

// `repeats` are all of this find's reshots, in order.
fn apply_to_find(edit find: Find, setup: Int, repeats: [Repeat]) {
  claim results_from(find, old find, setup, repeats)

  if find.status() == :doubtful
      and repeats.last_where(repeat => repeat.may_place(setup)) is some(placer) {
    reshot = placer.find
    find.proposal = reshot.proposal
      else Proposal { point: reshot.logged, bump: none, sunk: 0.0, pole_miss: none }
    find.fallback = none
    find.reshot = Reshot.placing(Frozen.of(reshot.shot), reshot.warning())
  } else if repeats.last() is some(last) {
    find.reshot = Reshot.noted(Frozen.of(last.find.shot))
  }
}

// A reshot from another setup places nothing, since a correction never crosses between setups.
fn Repeat.may_place(self, setup: Int) -> Bool {
  @setup == setup and @find.status() is :good | :corrected
}
