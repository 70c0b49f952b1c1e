# Reviews

## 2027-01-09, at 677b309
One bug was found. R is `101=-78 102=-61 103=-74 104=-83 107=-84`, and the survey is example/survey.json unless another is named.

### Bug: survey points that caught only a faint beacon make a wrong position look sure
**Input.** In the example survey, let corridor 3's last three points have caught only their faintest beacon: `[[101, -89]]` at 2000 cm, and `[[101, -90]]` at 2500 and 3000 cm. A shopper 25 m along corridor 3 sends a full scan with no noise, which is what the example survey has for that spot:

    101=-90 102=-88 103=-84 104=-84 105=-83 106=-86 107=-78 108=-67 109=-67

**Right answer.** "Can't tell", or an uncertainty that reaches the shopper (NOTES.md's rule 6). The survey has next to no evidence about that stretch. If those three points heard nothing at all, the answer is 14.8 m along, **±15.2 m**, which does reach them.

**What it did.** It said 14.8 m along, **±2.7 m**. That's 10.2 m out, with nearly the least uncertainty that this survey can give.

- Two such points are enough. With just the last two changed, a shopper at 30 m who hears `101=-90 102=-89 103=-85 104=-86 105=-85 106=-87 107=-81 108=-73 109=-58` is told 16.2 m, ±8.7 m. Over every pair of neighbours in the example, 15 of the 45 who are located at those points are outside their uncertainty, and none of 44 if the pair heard nothing. One such point alone did no harm.
- README.md says that on a corridor where every point heard a single beacon, about 5 shoppers in 1,000 are outside their uncertainty. That holds only if each point kept its loudest beacons, which README.md doesn't say. These are from the same `tally_sparse`, on ten surveys, changing only which beacons are kept:

| Each point kept | Located, in 1,000 | Outside their uncertainty, in 1,000 | The same, if it kept two, or three |
|-|-|-|-|
| Its loudest beacon | 53 | 5 | 3, 2 |
| Any one beacon | 72 | 11 | 19, 12 |
| Its faintest beacon | 231 | 102 | 66, 53 |

### For the owner to decide
These look deliberate, or follow from a ticket, but could hurt a shopper.
1. **Halves don't always go to the even dBm, as the last ticket asks.** This is NOTES.md's open question, and the ticket does conflict with rule 4. `103=-92 201=-92 202=-89 202=-80 204=-75` gets status 3, where the ticket's `202=-84` gets floor -2, 22.8 m along corridor 4. Of 60,000 noisy requests of two to eight scans on example/with-lift.json, a third got a reply other than the ticket's. 102 lost their position, 99 gained one, 61 got another exit, and none got another floor.
2. **Nothing says that a request's scans have to come from one place.** A scan at the top of the stairs and one at their foot, which are the survey's at 40 m along corridor 1 and 0 m along corridor 4, get floor -1, ±10.2 m, though the shopper is now on floor -2. Should README.md tell phones how old a scan may be?
3. **More scans can give a worse answer.** R with `201=-105` is located, and so is R with `202=-105`, but the two together get status 3, since each scan's stray counts in full. R twice with one `102=-127` moves from 14.6 m, ±7.1 m to 20.3 m, ±12.8 m.
4. **A scan that misses the loud beacons can be far out.** `105=-89 107=-86 108=-86 109=-89` is exactly what the survey heard of those four, 10 m along corridor 1. It's told 14.3 m along corridor 3, ±21.8 m, which is a 44 m walk away, and gets the wrong exit. README.md does ask for a fairly full scan.
5. **Three gaps that README.md names are real.**
   - One wrong beacon in four can mislead. At the start of corridor 1, `101=-90 102=-76 103=-83 104=-88`, where 101 should be -58, is told 16.3 m, ±13.8 m.
   - With corridor 3's points removed, three of its seven spots are placed on corridor 2 and outside their uncertainty, by up to 17.5 m.
   - With `STET_UNKNOWN_KEYS=warn` and `one_way` misspelled in example/with-lift.json, a shopper at the gates is sent up the down escalator.

### What else was tried, with no fault found
- **Repeats:** those 60,000 requests against README.md's rounding, worked out in exact fractions, and again reversed and fainter. Also 255 readings, and unknown beacons among the repeats.
- **Routes:** 64,000 `WAY?` requests on 785 random stations, against a separate search. They had loops, ties, one-ways, shared exits, floors of -128 and 127, and little room for legs.
- **Scoring:** each beacon at each strength, changed or added, at each point of the example. None gave a wrong floor, and with seven or more beacons none was outside its uncertainty. A far-off poor point changed none of 11,000 answers.
- **Other stations:** nine simulated ones, with beacons 1 to 20 m apart. Ordinary phones were outside their uncertainty 1 to 6% of the time. Wrong floors came only where a floor takes 10 dB or less off a signal, and not the tests' 18 dB, and were under 3% of positions.
- **Datagrams:** empty, cut short and of up to 65,507 bytes, and 200,000 with extreme strengths. None caused a panic, or a reply larger than its request.
- **Surveys:** cut short, doubled, behind a link, emptied while in use, and with repeated keys, nulls, fractions or Japanese names. One with 60,000 points that all sound alike took 25 ms a request.
- **Callers:** 28 at once, some that vanish before the reply, and a stop and restart during a flood.

## 2027-01-09, a second review, at 2f5ead4
One more bug was found, and the code hasn't changed since the review above. "The simulated station" is a copy of the model in src/station.tests, asked through the built server. A "keener" phone hears everything more loudly than the surveyor's did, and so hears more beacons.

### Bug: a keener phone is put on the wrong floor, though its own floor was surveyed
**Input.** Add a floor 0 with no beacons of its own to the example survey. It has corridor 5, 40 m long and right above corridor 1, with exit 3 at its start and 12 m of stairs from its end to `crossing`. Its nine points are corridor 1's, 10 dB fainter, without what then falls below -90. So at 2500 cm it has `[[102, -85], [103, -69], [104, -87], [107, -90]]`. A shopper there, whose phone is 8 dB keener, sends a full scan with no noise:

    101=-85 102=-77 103=-61 104=-79 105=-86 106=-89 107=-82 108=-84 109=-88 202=-87 203=-87

**Right answer.** Status 4, which the surveyor's own phone gets at that spot. The shopper's point heard four of these beacons and all four fit exactly, so the readings don't show the floor (NOTES.md's rule 6). SPEC.md allows for differences between phones, NOTES.md says that a phone may hear more keenly than the surveyor did, and README.md gives surveying every floor as the way to avoid this.

**What it did.** It said **floor -1**, corridor 1, 25.1 m along, ±7.4 m, and exit 1. That place is a 42 m walk away, and the shopper's nearest exit is 3.

- Five of corridor 5's nine spots get the wrong floor, and the rest get status 4. With a phone that's 5 dB keener, one does.
- It also happens where a floor takes 18 dB. These are 5,000 shoppers on floor -2 of the simulated station, over five averaged surveys, with that floor's beacons removed before it was surveyed. Most of its points heard two or three beacons from above. For the last cell's phone, 21% of the positions on the two floors together are outside their uncertainty, where README.md says 1 in 20.

| The phone | One scan: located, and on the wrong floor | Three scans |
|-|-|-|
| Like the surveyor's | 0, 0 | 1, 1 |
| 4 dB keener | 5, 5 | 46, 46 |
| 8 dB keener, as one in src/accuracy.tests is | 167, 166 | 891, 891 |

- The right answer has a price. A slightly faint phone on corridor 1 sends the very same request, so it would get status 4 too.

### For the owner to decide
1. **Surveying a floor that has no beacons spoils the floor that has them.** With corridor 5 as above, noisy shoppers on corridor 1 go from 94% located to 8%. In the simulated station, ordinary phones on floor -1 go from 99% to 39%, and from none in 5,000 on the wrong floor to 19, some of whom heard 16 beacons. README.md warns of more "can't tell" near such points and says to survey them again, which wouldn't help here. Should it say that every floor needs its own beacons? With a quarter of floor -2's left in place, nobody there got the wrong floor.
2. **A step-free route can have steps, if they're within the uncertainty** (rule 10). In example/with-lift.json, make exit 1 step-free, and start corridor 3 at a new junction on floor -1 that's joined to `crossing` by 1 m of stairs. A wheelchair user at that start sends the survey's scan for it, and is told to follow corridor 1 to exit 1, which is across the steps. Exit 2 is 30 m away on the level. From 5 m further on, with 4 dB of noise, 147 in 1,000 are sent to exit 1. The route is step-free from the reported place, and nothing warns of the steps.
3. **A shopper on stairs is placed at one end, and not told.** The survey can't have points there. On example/with-lift.json, `101=-73 102=-78 103=-88 202=-89 203=-86 204=-80` is 40% of the way from the scan at the top of the down escalator to the one at its foot. It's told floor -1, with exit 1 5.3 m away, though that exit is back up the escalator.
4. **Two beacons that have been swapped can mislead**, since rule 5 covers only one. With 107 and 109 swapped in the example, a shopper 10 m along corridor 3 sends `101=-88 102=-85 103=-78 104=-75 105=-77 106=-82 107=-81 108=-73 109=-58 201=-89`, and is told 29.2 m, ±6.7 m, with the exit 0.8 m away. Over every swap at every point, 16 of 1,739 positions were outside their uncertainty. In the simulated station, when six neighbouring beacons are carried to the shopper together, 57 of the 86 who are located are over 25 m out.
5. **A corridor that was measured from the wrong end is accepted.** With each `along_cm` of corridor 3 taken from 3000, a shopper at exit 2 is told that it's 29.7 m away, ±7.2 m. The server gives no warning, though the points at `crossing` then sound nothing alike.

### What else was tried, with no fault found
- **Surveyors and phones that differ:** one floor or corridor surveyed with a phone 5 to 15 dB fainter, a surveyor who hears down to only -75 to -85 dBm, and phones that list only their four to eight loudest or report nothing below a fixed strength. These cost positions, and none gave a wrong floor. A phone that halves the differences between strengths had 11% outside their uncertainty.
- **Dead beacons:** every one, two or three at each point of the example. One of 3,165 positions was outside its uncertainty, with the three loudest dead.
- **Thin scans:** the four, five or six loudest at each point, with each other beacon added at each strength. None was outside its uncertainty.
- **Spacing:** points from 25 cm to 24 m apart, or 16 times as dense on every other corridor. At worst 9% were outside their uncertainty, at 12 m. Listing every point twice changed no answer, and shuffling them only changed a tie at a junction.
- **Size:** 400,000 points on one corridor, 65,536 corridors and exits around one junction, and 20,000 beacons at each point. Each loaded in under a second, and answered in about 20 ms or less.
- **Starting:** IPv6, a host name, a port that's in use, and a survey that's piped in, a folder, in UTF-16 or Shift JIS, or has a byte order mark, CRLF, numbers out of range or a million `[`. Each was served or refused with a reason.
