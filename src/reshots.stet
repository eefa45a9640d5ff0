// Once every find is judged, lets a good or corrected reshot place a doubtful one.
import ./review { Find, Proposal, Reshot, Review }

// A reshot with its verdict, and the index of the setup that measured it.
data Repeat { setup: Int, find: Find }

pub fn apply(edit reviews: List<Review>) {
  by_line = repeats_in(reviews).group_by(repeat => repeat.find.shot.repeats)
  for setup, edit reviewed in reviews {
    for edit finds in reviewed.finds {
      for edit find in finds {
        if by_line.get(find.shot.line) is some(repeats) { follow(edit find, setup, repeats) }
      }
    }
  }
}

fn repeats_in(reviews: [Review]) -> List<Repeat> {
  var repeats = List<Repeat>()
  for setup, reviewed in reviews {
    for finds in reviewed.finds {
      for find in finds {
        if find.shot.repeats is not none { repeats.push(Repeat { setup, find }) }
      }
    }
  }

  repeats
}

// `repeats` are all of this find's reshots, in order.
fn follow(edit find: Find, setup: Int, repeats: [Repeat]) {
  if find.status() == :doubtful
      and repeats.last_where(repeat => repeat.may_place(setup)) is some(placer) {
    reshot = placer.find
    find.proposal = reshot.proposal
      else Proposal { point: reshot.logged, bump: none, sunk: 0.0, pole_miss: none }
    find.fallback = none
    find.reshot = Reshot.placing(Frozen.of(reshot.shot))
  } else if repeats.last() is some(last) {
    find.reshot = Reshot.noted(Frozen.of(last.find.shot))
  }
}

// A reshot from another setup places nothing, since a correction never crosses between setups.
fn Repeat.may_place(self, setup: Int) -> Bool {
  @setup == setup and @find.status() is :good | :corrected
}
