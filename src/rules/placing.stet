// Says what reshots may do to a find, for the claims about placing.
part of reshots

spec fn Repeat.is_among(self, finds: [Find]) -> Bool {
  any find in finds { identical(find, @find) }
}

spec fn Repeat.is_from(self, reviews: [Review]) -> Bool {
  reviews.get(@setup) is some(reviewed) and any finds in reviewed.finds { @is_among(finds) }
}

spec fn repeats_among(finds: [Find], setup: Int) -> [Repeat] {
  claim every repeat in result { repeat.setup == setup and repeat.is_among(finds) }

  finds.filter(find => find.shot.repeats is not none).map(find => Repeat { setup, find })
}

spec fn repeats_in_setup(stretches: [List<Find>], setup: Int) -> [Repeat] {
  claim every repeat in result {
    repeat.setup == setup and any finds in stretches { repeat.is_among(finds) }
  }

  stretches.flat_map(finds => repeats_among(finds, setup))
}

spec fn all_repeats(reviews: [Review], setup_count: Int) -> [Repeat] {
  require 0 <= setup_count <= reviews.size
  claim every repeat in result { repeat.is_from(reviews) }

  range_list(0, setup_count).flat_map(setup => repeats_in_setup(reviews[setup].finds, setup))
}

spec fn repeats_of(line: Int, by_line: RepeatsByLine) -> [Repeat] { by_line.get(line) else [] }

spec fn is_index_of(by_line: RepeatsByLine, reviews: [Review]) -> Bool {
  every line: Int {
    identical(
      repeats_of(line, by_line),
      all_repeats(reviews, reviews.size).filter(repeat => repeat.find.shot.repeats == some(line)),
    )
  }
}

spec fn is_trusted(find: Find) -> Bool { find.status() is not :doubtful | :unchecked }

spec fn keeps_verdict(find: Find, judged: Find) -> Bool {
  identical(find.shot, judged.shot)
    and identical(find.logged, judged.logged)
    and find.caveat == judged.caveat
    and find.status() == judged.status()
}

spec fn keeps_proposal(find: Find, judged: Find) -> Bool {
  identical(find.proposal, judged.proposal) and identical(find.fallback, judged.fallback)
}

spec fn is_placed_by(find: Find, reshot: Find) -> Bool {
  find.proposal is some(proposal)
    and identical(proposal.point, reshot.proposal?.point else reshot.logged)
    and find.fallback is none
    and find.reshot is some(:placing(shot, warning))
    and identical(shot.value, reshot.shot)
    and reshot.caveat == warning.map(given => Caveat.warning(given))
}

// Whether `find` is what becomes of `judged`, if it's in this setup and has these reshots.
spec fn results_from(find: Find, judged: Find, setup: Int, repeats: [Repeat]) -> Bool {
  if not keeps_verdict(find, judged) { return false }
  last = repeats.last() else return identical(find, judged)
  placer = repeats.last_where(repeat => repeat.setup == setup and is_trusted(repeat.find))
  if judged.status() == :doubtful and placer is some(repeat) {
    return is_placed_by(find, repeat.find)
  }

  keeps_proposal(find, judged)
    and find.reshot is some(:noted(shot))
    and identical(shot.value, last.find.shot)
}

spec fn stretch_results_from(
  finds: [Find],
  judged: [Find],
  setup: Int,
  by_line: RepeatsByLine,
) -> Bool {
  finds.size == judged.size and every at, find in finds {
    results_from(find, judged[at], setup, repeats_of(judged[at].shot.line, by_line))
  }
}

spec fn review_results_from(
  reviewed: Review,
  judged: Review,
  setup: Int,
  by_line: RepeatsByLine,
) -> Bool {
  identical(reviewed.setup, judged.setup)
    and identical(reviewed.checks, judged.checks)
    and every at, finds in reviewed.finds {
      stretch_results_from(finds, judged.finds[at], setup, by_line)
    }
}

spec fn has_placer_in(find: Find, judged: Review) -> Bool {
  any finds in judged.finds {
    any reshot in finds {
      reshot.shot.repeats == some(find.shot.line)
        and is_trusted(reshot)
        and is_placed_by(find, reshot)
    }
  }
}

spec fn is_placed_from_within(reviewed: Review, judged: Review) -> Bool {
  reviewed.finds.size == judged.finds.size and every at, finds in reviewed.finds {
    finds.size == judged.finds[at].size and every index, find in finds {
      keeps_proposal(find, judged.finds[at][index]) or has_placer_in(find, judged)
    }
  }
}

proof fn placers_are_in_own_setup(
  reviewed: Review,
  judged: [Review],
  setup: Int,
  by_line: RepeatsByLine,
) {
  require 0 <= setup < judged.size, is_index_of(by_line, judged)
  require review_results_from(reviewed, judged[setup], setup, by_line)
  claim is_placed_from_within(reviewed, judged[setup])

  prove every repeat in all_repeats(judged, judged.size) { repeat.is_from(judged) }
  prove every line: Int {
    every repeat in repeats_of(line, by_line) {
      repeat.is_from(judged) and repeat.find.shot.repeats == some(line)
    }
  }
}
