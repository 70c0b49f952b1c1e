# Notes

## Open questions
None.

## Rules that must always hold
1. I'm always shown on a walkway, never inside a shop or a wall.
2. My position is never a blend of places on different floors.
3. The order in which my phone lists the beacons never changes my answer.
4. A phone that hears the same beacons, each more faintly by the same amount, gets my answer.
5. One beacon that disagrees with the rest can't outweigh them, however loud or faint it is. This
   has a limit: if its wrong strength happens to fit another place along with the rest, the readings
   can't show that it's wrong, and I may be placed there. README.md has an example.
6. With too little evidence I'm told so, and never given a guess.
7. My directions lead from my position to my exit without a gap, and never against a one-way. No
   exit is a shorter walk than the one that I'm given, with or without directions. If I choose an
   exit or ask for step-free, that's among the routes that I allow.
8. A far-off survey point that heard only one or two of my beacons doesn't cost me my position, when
   four others that it never heard place me well. This gives way to rule 13: the good points beside
   it have to reach over its place, which may make my uncertainty too large for a position. And if
   it leaves its floor with no beacon of its own, the survey is refused.
9. If I ask for step-free, I'm never sent by stairs or an escalator, or to an exit that isn't
   step-free. I'm given no route when a corridor on my floor is within my uncertainty only by steps.
10. No reply is larger than its request.
11. The kinds and directions of stairs never change my position, its uncertainty or a "can't tell".
    "Too near steps" isn't a "can't tell".
12. A beacon counts once, however often my phone lists it, and at a strength within half a dB of its
    mean.
13. A poor survey point, which heard fewer than four beacons, never shortens a good one's reach,
    which is how much of its corridor it stands for.

## Other rules
- The thresholds below are provisional until there's a survey of a real station to try them on.
- Beacons that aren't in the survey are ignored. Each of the others has the mean of its readings, to
  the nearest dBm. By those strengths, the 20 loudest are used, and a tie goes to the lower id.
- A mean that's exactly halfway goes to an even number of dB from the loudest known beacon whose
  mean isn't halfway. If they all are, it's from the loudest, which goes up.
- A position needs four beacons that agree, at least three that agree for each that doesn't, and a
  fit that's no worse overall than about 7 dB of noise and one moved beacon would explain.
- A beacon that's far too faint disagrees, as one that's far too loud does. If the survey didn't
  hear it at a point, it's too faint there when it's over 13 dB below both the point's faintest
  reading and the bulk of the phone's own, so a phone may hear more keenly than the surveyor did.
- A stray faint reading, from a phone or in the survey, isn't taken as a sign that every louder
  beacon should have been heard.
- The floor has to have 95% of the likelihood. A point that's a quarter as likely as the best always
  counts against the floor or in the uncertainty, however densely the best place was surveyed.
- Every point that heard any of the phone's beacons is a rival, but for README.md's rule on far-off
  points and the next rule here. A rival that heard fewer than four can't be the answer, so if it
  fits best, the server can't tell.
- Beacons that disagree at the leader are taken to have been moved. A point where only one or two
  agree is judged without them, and is no rival if it heard no others. But they still count among
  the beacons that a far-off point heard, so one that heard a moved beacon and two more is a rival.
- If two points tie for leader, the choice is arbitrary, but always the same for one survey and one
  set of readings. The 25 m is measured from that one.
- The uncertainty includes half the gap to the next survey point, or all of the way to a corridor's
  end. From a good point, that's the next good one, and from a poor point it's the next that heard
  anything. So beside a long stretch that has no good point, the server can't tell.
- Nobody is placed on stairs, or on a corridor that has no survey points.
- If two exits are equally near, or two routes equally short, the choice is arbitrary, but always
  the same for one survey. Directions with no option have the exit and walk that `LOC?` gives.
- A lift or a ramp may be one-way too, and a step-free route obeys that.
- A corridor counts for "too near steps" if any part of it is within the uncertainty, even if it has
  no survey points. The walks to it may go by another floor.
- A route may pass an exit that the shopper didn't choose, or that isn't step-free.
- A survey needn't have a step-free route from anywhere, or a route to each exit from everywhere.
- A survey is refused if a junction's nearest exit, without going against a one-way, is over
  4,293,967,295 cm away, since `LOC!` might not have room for the walk.
- A floor whose points all heard nothing counts as not surveyed, so it needs no beacon of its own.
- A survey with a repeated name or id, an unknown field, or no points is refused at the start. An
  operator may switch off the refusal of unknown fields, as README.md says.
- Requests aren't logged, signed or encrypted, and anyone who can reach the port may ask.
