# Reviews

## 2027-01-09, at 677b309
One bug was found. R is `101=-78 102=-61 103=-74 104=-83 107=-84`, and the survey is example/survey.json unless another is named.

### Bug: survey points that caught only a faint beacon make a wrong position look sure
**Input.** In the example survey, let corridor 3's last three points have caught only their faintest beacon: `[[101, -89]]` at 2000 cm, and `[[101, -90]]` at 2500 and 3000 cm. A shopper 25 m along corridor 3 sends a full scan with no noise, which is what the example survey has for that spot:

    101=-90 102=-88 103=-84 104=-84 105=-83 106=-86 107=-78 108=-67 109=-67

**Right answer.** "Can't tell", or an uncertainty that reaches the shopper (NOTES.md's rule 6). The survey has next to no evidence about that stretch. If those three points heard nothing at all, the answer is 14.8 m along, **±15.2 m**, which does reach them.

**What it did.** It said 14.8 m along, **±2.7 m**. That's 10.2 m out, with nearly the least uncertainty that this survey can give.

- Two such points are enough. With just the last two changed, a shopper at 30 m who hears `101=-90 102=-89 103=-85 104=-86 105=-85 106=-87 107=-81 108=-73 109=-58` is told 16.2 m, ±8.7 m. Over every pair of neighbours in the example, 15 of the 45 who are located at those points are outside their uncertainty, and none of 44 if the pair heard nothing. One such point alone did no harm.
- README.md says that on a corridor where every point heard a single beacon, about 5 shoppers in 1,000 are outside their uncertainty. That holds only if each point kept its loudest beacons, which README.md doesn't say. These are from the same `tally_sparse`, on ten surveys, changing only which beacons are kept:

| Each point kept | Located, in 1,000 | Outside their uncertainty, in 1,000 | The same, if it kept two, or three |
|-|-|-|-|
| Its loudest beacon | 53 | 5 | 3, 2 |
| Any one beacon | 72 | 11 | 19, 12 |
| Its faintest beacon | 231 | 102 | 66, 53 |

### For the owner to decide
These look deliberate, or follow from a ticket, but could hurt a shopper.
1. **Halves don't always go to the even dBm, as the last ticket asks.** This is NOTES.md's open question, and the ticket does conflict with rule 4. `103=-92 201=-92 202=-89 202=-80 204=-75` gets status 3, where the ticket's `202=-84` gets floor -2, 22.8 m along corridor 4. Of 60,000 noisy requests of two to eight scans on example/with-lift.json, a third got a reply other than the ticket's. 102 lost their position, 99 gained one, 61 got another exit, and none got another floor.
2. **Nothing says that a request's scans have to come from one place.** A scan at the top of the stairs and one at their foot, which are the survey's at 40 m along corridor 1 and 0 m along corridor 4, get floor -1, ±10.2 m, though the shopper is now on floor -2. Should README.md tell phones how old a scan may be?
3. **More scans can give a worse answer.** R with `201=-105` is located, and so is R with `202=-105`, but the two together get status 3, since each scan's stray counts in full. R twice with one `102=-127` moves from 14.6 m, ±7.1 m to 20.3 m, ±12.8 m.
4. **A scan that misses the loud beacons can be far out.** `105=-89 107=-86 108=-86 109=-89` is exactly what the survey heard of those four, 10 m along corridor 1. It's told 14.3 m along corridor 3, ±21.8 m, which is a 44 m walk away, and gets the wrong exit. README.md does ask for a fairly full scan.
5. **Three gaps that README.md names are real.**
   - One wrong beacon in four can mislead. At the start of corridor 1, `101=-90 102=-76 103=-83 104=-88`, where 101 should be -58, is told 16.3 m, ±13.8 m.
   - With corridor 3's points removed, three of its seven spots are placed on corridor 2 and outside their uncertainty, by up to 17.5 m.
   - With `STET_UNKNOWN_KEYS=warn` and `one_way` misspelled in example/with-lift.json, a shopper at the gates is sent up the down escalator.

### What else was tried, with no fault found
- **Repeats:** those 60,000 requests against README.md's rounding, worked out in exact fractions, and again reversed and fainter. Also 255 readings, and unknown beacons among the repeats.
- **Routes:** 64,000 `WAY?` requests on 785 random stations, against a separate search. They had loops, ties, one-ways, shared exits, floors of -128 and 127, and little room for legs.
- **Scoring:** each beacon at each strength, changed or added, at each point of the example. None gave a wrong floor, and with seven or more beacons none was outside its uncertainty. A far-off poor point changed none of 11,000 answers.
- **Other stations:** nine simulated ones, with beacons 1 to 20 m apart. Ordinary phones were outside their uncertainty 1 to 6% of the time. Wrong floors came only where a floor takes 10 dB or less off a signal, and not the tests' 18 dB, and were under 3% of positions.
- **Datagrams:** empty, cut short and of up to 65,507 bytes, and 200,000 with extreme strengths. None caused a panic, or a reply larger than its request.
- **Surveys:** cut short, doubled, behind a link, emptied while in use, and with repeated keys, nulls, fractions or Japanese names. One with 60,000 points that all sound alike took 25 ms a request.
- **Callers:** 28 at once, some that vanish before the reply, and a stop and restart during a flood.
