# Notes

## Open questions
- SPEC.md names no log format. We read a CSV of our own, in which each setup stands on a known
  point and takes its direction from a backsight. Does the crew ever set up on an unknown point?
- One marker can't tell a tripod that turned from one that slid sideways. We assume that it turned,
  and say so beside the correction. Should such finds be doubtful instead?

## Rules that must always hold
1. Every measurement belongs to exactly one setup. None is lost or counted twice.
2. A correction never crosses into another setup.
3. Every find measured between the last good check and the first bad one is marked doubtful.
4. The original readings appear unchanged beside any correction.
5. A find is never called good unless a later check of its setup was good.
6. A setup whose checks are all good gets no correction and no doubt.
7. A mistyped pole height never moves a find sideways.
