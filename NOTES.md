# Notes

## Open questions
None.

## Rules that must always hold
1. I'm always shown on a walkway, never inside a shop or a wall.
2. My position is never a blend of places on different floors.
3. The order in which my phone lists the beacons never changes my answer.
4. A phone that hears the same beacons, each more faintly by the same amount, gets my answer.
5. One beacon that disagrees with the rest can't outweigh them, however loud or faint it is. This
   has a limit: if its wrong strength happens to fit another place along with the rest, the readings
   can't show that it's wrong, and I may be placed there. README.md's "Limits" has an example.
6. With too little evidence I'm told so, and never given a guess.
7. My directions lead from my position to my exit without a gap, and never against a one-way. No
   exit is a shorter walk than the one that I'm given, with or without directions. If I choose an
   exit or ask for step-free, that's among the routes that I allow.
8. A far-off survey point that heard only one or two of my beacons doesn't cost me my position, when
   four others that it never heard place me well. This gives way to rule 13: the good points beside
   it have to reach over its place, which may make my uncertainty too large for a position. And if
   it leaves its floor with no beacon of its own, the survey is refused.
9. If I ask for step-free, I'm never sent by stairs or an escalator, or to an exit that isn't
   step-free. I'm given no route when a corridor on my floor is within my uncertainty only by steps.
10. No reply is larger than its request.
11. The kinds and directions of stairs never change my position, its uncertainty or a "can't tell".
    "Too near steps" isn't a "can't tell".
12. A beacon counts once, however often my phone lists it, and at a strength within half a dB of its
    mean.
13. A poor survey point, which heard fewer than four beacons, never shortens a good one's reach,
    which is how much of its corridor it stands for.

## Other rules
- The thresholds here and in README.md are provisional until there's a survey of a real station to
  try them on.
- The 20 loudest beacons are chosen by their rounded means, and a tie goes to the lower id.
- The limit on a convincing fit's cost is what about 7 dB of noise and one moved beacon would
  explain.
- A beacon that the survey didn't hear at a point is too faint there when it's over 13 dB below both
  the point's faintest reading and the bulk of the phone's own. So a phone may hear more keenly than
  the surveyor did.
- Whether a beacon should have been heard is judged from the faintest readings on that side. A stray
  faint reading, from a phone or in the survey, isn't taken as a sign that every louder beacon
  should have been heard.
- A point where only one or two beacons agree is no rival if it heard only moved ones. But those
  still count among the beacons that a far-off point heard, so one that heard a moved beacon and two
  more is a rival.
- If two points tie for leader, the choice is arbitrary, but always the same for one survey and one
  set of readings. The 25 m is measured from that one.
- A poor point reaches halfway to the next point that heard anything, or else to the corridor's end.
- If two exits are equally near, or two routes equally short, the choice is arbitrary, but always
  the same for one survey.
- A corridor counts for "too near steps" if any part of it is within the uncertainty, even if it has
  no survey points. The walks to it may go by another floor.
- A route may pass an exit that the shopper didn't choose, or that isn't step-free.
- A survey needn't have a step-free route from anywhere, or a route to each exit from everywhere.
