# Notes

## Open questions
- SPEC.md gives no wire format and no survey format. README.md has the ones that were chosen.
- SPEC.md doesn't say how little evidence is too little, and there's no survey of a real station to
  tune on. The thresholds have to be tried on one before shoppers rely on them.

## Rules that must always hold
1. I'm always shown on a walkway, never inside a shop or a wall.
2. My position is never a blend of places on different floors.
3. The order in which my phone lists the beacons never changes my answer.
4. A phone that hears every beacon more faintly gets the same answer as mine.
5. One beacon that has been moved doesn't send me somewhere else.
6. With too little evidence I'm told so, and never given a guess.
7. No exit is a shorter walk from my reported position than the one that I'm given.
