# Notes

In these notes, a settled station's kept fixes are checks, and the first is its backsight. Nothing
at an unsettled station is a good check, and a fix that's left out is no check at all.

## Rules that must always hold
1. Every measurement belongs to exactly one setup, and none is counted twice. No row of any kind is
   lost, even between quotes.
2. A correction never crosses into another setup.
3. Every find measured between the last good check and the first bad one is marked doubtful.
4. The original readings appear unchanged beside any correction.
5. A find is never called good unless a later check of its setup was good.
6. A setup whose checks are all good gets no correction and no doubt.
7. A check that's listed as doubtful never gives a correction, and never makes one bump into two.
   README.md gives the known limits of this, under "The verdicts" and "What the checks can miss".
8. No typed height ever moves a find sideways, or decides which fix is left out. It may unsettle a
   station and so withhold a proposal, or change a status and so whether a reshot places a find. No
   other east or north depends on one.
9. A log that has good checks only in the other unit of angle never gives coordinates. If it has a
   good backsight or check in the unit in force, the other unit neither refuses it nor affects its
   finds. A log that a unit would refuse has no good checks in that unit.
10. A free station's position comes from its own fixes alone.
11. A find from an unsettled station is always doubtful and never gets a proposal, whatever its
    later checks show.
12. A reshot places a find only if it's good or corrected, and in that find's own setup. Every
    status, reading and uncorrected position is just as if each `reshot` row were a `find`.

## Other rules

### Reading the log
- A log with a bad row is refused whole. That includes a find or a check with no backsight or free
  row since the last setup row, a distance of 0 or less, and a length beyond a billion metres.
- A bad row is reported before a wrong unit. So a log in gon that has an angle of over 360, and is
  read in degrees, is refused for that angle, with no mention of `--angles`.
- The header's cells are refused like any others if they seem to hold a row between their quotes.
- A marker may be listed again only with the same coordinates.
- Finds may share an id. A reshot's has to match its find's in capitals and small letters too.
- A `free` row's label can't be blank. It may repeat, or be a marker's id, with no effect.

### Measuring
- A check's misses are rounded to the nearest millimetre before they're held to the tolerance.
- Markers' coordinates are trusted, and the instrument is taken to stay level, as a compensator
  keeps it. The Earth's curvature and grid scale are ignored.

### Free stations
- Fixes are on one spot if no two of their markers are 1 mm apart from above, to the nearest
  millimetre. A marker may be fixed more than once, and each fix then counts.
- A suspect marker goes by its id, spaces aside. A check on it is judged by the position that the
  sound markers give in the end. One that fits an earlier position undoes a bump. It can't confirm a
  turn of over 10 degrees, since it misses the position so far.
- Whether a find is far from its station's markers goes by its proposed position, if it has one.

### Bumps
- A miss is too much for a bump if it needs a slide of over 200 mm. So is a miss of over 200 mm that
  needs a turn of over 10 degrees, until a second marker confirms it.
- A later check that fits the positions both before and after a bump undoes it only if it's nearer
  the earlier one by over half the tolerance.
- A check that passed, but also fits the position of a later bump, is inconclusive.
- A second marker helps to fit a bump only if it's more than half as far from the first as the
  tripod is. Two bumps that one position fits are taken for one.
- If a second marker moved a bump's position, and a later check fits only the position from before
  that, it's the second marker's check that's doubtful. That ends once another check bears it out.
- Once a later position has been undone, a check counts as the second marker of the bump before it
  only if it needs a new fit.

### Heights
- A miss in height is the pole's if the next check fits, with no bump between. It's the instrument's
  if the next check repeats it with another pole height. Checks that are off their markers are
  passed over, and don't end a pole's correction.
- Only those two clues count at the backsight, and after an unclear height. Elsewhere a miss of over
  200 mm is always the pole's. A smaller one with neither clue is the pole's if only a new height
  was typed or the pole was already wrong, the instrument's if only a bump came with it, and
  otherwise unclear.

### Finds
- A correction needs no third check to confirm it, and a good find needs no second marker. A find is
  corrected even if its later checks are missing or too near, and its note then says so.
- A check that repeats a known fault confirms its correction. A new fault starts a new doubt, and a
  find between two faults is given both of its possible positions.
- A find that's over twice as far from the tripod as every marker that fixed a bump is doubtful.
- After an unclear height, finds with the same pole height are corrected, and others are doubtful.
- If a wrong pole comes right with no new height typed, the finds since the last bad check are
  doubtful.

### The report
- An unsettled station's story gives the largest miss of a kept fix, and in height also how far
  apart the highest and the lowest are. If they disagree both sideways and in height, it says both.
- In the table of finds, a placed find keeps the short note that says why it's doubtful. The
  report's last line speaks of reshots only if one has placed a find.
- A control character, such as a tab beside a reading, is shown as U+FFFD.
