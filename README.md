# Where Am I Underground
A stateless UDP server that locates a shopper in underground passages. A phone sends the beacons that it hears and their strengths. The server compares them with a survey, and returns a floor, a place along a corridor, an uncertainty and the nearest exit by walking distance, or says that it can't tell. It also gives directions to an exit, step-free if need be.

## Running it
    stet build
    tmp/main --listen 127.0.0.1:9000 --survey example/survey.json

Then play a phone, from another terminal. The second one hears everything 12 dB more faintly, and the third also hears beacon 201, which has been carried up from the floor below.

    $ example/ask.py 127.0.0.1 9000 101=-78 102=-61 103=-74 104=-83 107=-84
    floor -1, corridor 1, 14.6 m along, ±7.1 m; exit 1 is 14.6 m away
    $ example/ask.py 127.0.0.1 9000 101=-90 102=-73 103=-86 104=-95 107=-96
    floor -1, corridor 1, 14.6 m along, ±7.1 m; exit 1 is 14.6 m away
    $ example/ask.py 127.0.0.1 9000 101=-78 102=-61 103=-74 104=-83 107=-84 201=-45
    floor -1, corridor 1, 14.6 m along, ±7.1 m; exit 1 is 14.6 m away
    $ example/ask.py 127.0.0.1 9000 101=-78 102=-61
    can't tell: too few known beacons

A single scan is often too poor in a crowd, so a phone may send several at once. Each beacon counts once, at the mean of its readings. Here are three scans that each missed some beacons, and then two that heard only three between them.

    $ example/ask.py 127.0.0.1 9000 101=-76 102=-57 103=-74 102=-63 104=-83 107=-85 101=-80 102=-63 107=-83
    floor -1, corridor 1, 14.6 m along, ±7.1 m; exit 1 is 14.6 m away
    $ example/ask.py 127.0.0.1 9000 101=-78 102=-61 103=-74 101=-78 102=-61 103=-74
    can't tell: too few known beacons

A request's scans must all come from one spot, so a phone that's moving should send only its latest. The server can't know where they were made. In the simulated station, with ten scans 1.4 m apart, 48% of the walkers who were located were outside their uncertainty. Scans from both ends of the stairs can give the floor that the shopper has just left.

For directions, add `--way`, or either or both of `--exit ID` and `--step-free`. These are from a server that was given `--survey example/with-lift.json`, which is the same station with a down escalator, a lift and a step-free exit. A corridor's start is its `from` end.

    $ example/ask.py 127.0.0.1 9000 --way 102=-88 103=-86 201=-81 202=-73 203=-58 204=-73
    floor -2, corridor 4, 20.0 m along, ±2.5 m; exit 2 is 62.0 m away
    1. follow corridor 4 to its start, 20.0 m
    2. take stairs 1 to floor -1, 12.0 m
    3. follow corridor 3 to its end, 30.0 m
    leave by exit 2
    $ example/ask.py 127.0.0.1 9000 --step-free 102=-88 103=-86 201=-81 202=-73 203=-58 204=-73
    floor -2, corridor 4, 20.0 m along, ±2.5 m; exit 2 is 80.0 m away
    1. follow corridor 4 to its end, 10.0 m
    2. take lift 3 to floor -1, 20.0 m
    3. follow corridor 2 to its start, 20.0 m
    4. follow corridor 3 to its end, 30.0 m
    leave by exit 2
    $ example/ask.py 127.0.0.1 9000 --exit 2 101=-78 102=-61 103=-74 104=-83 107=-84
    floor -1, corridor 1, 14.6 m along, ±7.1 m; exit 2 is 55.4 m away
    1. follow corridor 1 to its end, 25.4 m
    2. follow corridor 3 to its end, 30.0 m
    leave by exit 2
    $ example/ask.py 127.0.0.1 9000 --exit 1 --step-free 101=-78 102=-61 103=-74 104=-83 107=-84
    there's no route

The server exits with 0 on SIGTERM, 2 if it can't start, and 1 if its socket fails. With 61 km of corridors and 13,680 survey points, it gave over 10,000 positions a second on one core, in 21 MB. Directions with an option take a search of the whole station, which adds about 0.1 ms there. With as many corridors and stairs as there can be, and a route along them all, a request takes about 10 ms.

## The protocol
A request is one datagram, and so is its reply. Numbers are big-endian, and distances are in centimetres. A phone that gets no reply asks again.

| Request | Bytes | |
|-|-|-|
| `LOC?` | 4 | |
| id | 4 | any number, which the reply repeats |
| count | 1 | how many readings follow, from 0 to 255, including repeats |
| each reading | 4 + 1 | a beacon's id, and its strength in dBm, signed, from -127 to -1 |

A beacon may be listed more than once, in any order. It counts as one beacon, and its strength is the mean of its readings, to the nearest dBm. A mean that's exactly halfway goes to an even number of dB from the loudest of the survey's beacons whose mean isn't halfway. That's the even dBm if that beacon's strength is even, and the odd one if it's odd, so that a fainter phone gets the same answer. If every mean is halfway, the loudest goes up, and the others are counted from it.

| Reply | Bytes | |
|-|-|-|
| `LOC!` | 4 | |
| id | 4 | |
| status | 1 | the rest follows only if this is 0 |
| floor | 1 | signed |
| corridor | 2 | its id in the survey |
| along | 4 | from the corridor's `from` end |
| uncertainty | 2 | the shopper should be within this walk of the place, 19 times in 20, given an averaged survey and a fairly full scan from one spot |
| exit | 2 | its id in the survey |
| walk | 4 | from the place to that exit, which is the nearest without going against a one-way |

| Status | Meaning |
|-|-|
| 0 | Located |
| 1 | Bad request: the size doesn't match the count, or any reading's strength is out of range |
| 2 | Can't tell: fewer than four different beacons are in the survey |
| 3 | Can't tell: nowhere in the survey sounds enough like that |
| 4 | Can't tell: it could be more than one floor |
| 5 | Can't tell: the uncertainty would be over 25 m |

A datagram that doesn't begin with `LOC?` or `WAY?`, or isn't 9 to 1,284 bytes long, gets no reply.

### Directions
A request for directions is laid out like `LOC?`, but is marked `WAY?`. These follow the readings, so there's room for at most 254 of those.

| Request | Bytes | |
|-|-|-|
| options | 1 | 1 for a chosen exit, 2 for step-free, 3 for both, or 0 |
| exit | 2 | ignored unless one is chosen |
| padding | any | zeros, which make room for the reply |

The route is the shortest allowed one to the chosen exit, or else to any exit. It never goes against a one-way. A step-free route uses only corridors, lifts and ramps, and ends at a step-free exit. With no option, the exit and walk are `LOC?`'s.

The reply is marked `WAY!`, and has the first of these statuses that applies. Only 0 has more than 9 bytes.

| Status | Meaning |
|-|-|
| 1 | Bad request: a field is missing, the options are over 3, the padding isn't zeros, or the readings are bad as in `LOC?` |
| 6 | The chosen exit isn't in the survey |
| 2 to 5 | Can't tell, as `LOC?` would say for these readings |
| 8 | Too near steps: the request is for step-free, and the shopper may be on the other side of some |
| 7 | There's no allowed route, or its walk doesn't fit in 4 bytes |
| 0 | `LOC!`'s fields follow, with this route's exit and walk. Then come the number of legs in the whole route, in 4 bytes, and the legs in order |

A step-free request gets status 8 if a corridor on the position's floor is within the uncertainty by the shortest walk, but not by any walk without stairs or escalators. Both walks start at the position and ignore one-ways, and exactly the uncertainty counts as within it. The example phone prints `too near steps: move away from them and ask again`. Steps beyond the uncertainty go unnoticed, so a shopper who's placed further out than that may still be sent across them.

| Each leg | Bytes | |
|-|-|-|
| kind | 1 | 0 corridor, 1 stairs, 2 escalator, 3 lift, 4 ramp |
| number | 2 | a corridor's id, or the stairs' place in the survey's list, from 1 |
| direction | 1 | 0 towards `to`, 1 towards `from` |
| floor | 1 | at the leg's end, signed |
| length | 4 | |

The first leg runs from the position to an end of its corridor, and is left out if its length is 0. Every other leg is a whole corridor or stairs, and the lengths add up to the walk. The reply carries as many whole legs as fit in the request's size, first ones first. It takes 28 bytes and 9 for each leg, so the largest request gets up to 139.

## The survey
It's a JSON file like [example/survey.json](example/survey.json), which is made up. It's read once, at the start.
- `walkways.junctions` each have a `name` and a `floor`.
- `walkways.corridors` each have an `id`, and run `from` one junction `to` another on the same floor, for a `length_cm` of up to 10 km.
- `walkways.stairs` are the same, but have no id and may change floors. There may be up to 65,535. Their `kind` is `stairs` (the default), `escalator`, `lift` or `ramp`. Those with `one_way: true` can only be taken from `from` to `to`, and everything else goes both ways. Kinds and directions never change a position, its uncertainty or a "can't tell", since the walks for those go both ways. Status 8 does depend on kinds, and isn't a "can't tell".
- `walkways.exits` each have an `id`, and are `at` a junction. One is step-free only if it has `step_free: true`. Every junction needs a way to an exit, without going against a one-way.
- `points` each have a `corridor`, an `along_cm`, and the `[beacon, dBm]` pairs that were `heard` there, with no beacon twice. Survey every corridor from end to end, about every 5 m, and average several scans at each point. A point that heard nothing counts as not surveyed.

A survey with an unknown field is refused. An operator may switch that off by starting the server with `STET_UNKNOWN_KEYS=warn`, which only logs a warning. The risk is that a misspelled `stairs` is then dropped, and if every junction still has a way to an exit, the server starts with no stairs at all. Shoppers may be sent to an exit that isn't their nearest, and a point that's near by the stairs counts as far off, so they may be given a position when the floor is in doubt. A misspelled `one_way` is dropped too, so they may be sent up a down escalator.

Every floor needs its own beacons throughout. Where a floor hears only another's, a keen phone there sends the same readings as a faint one on the other floor, and may be put on it. A beacon belongs to the floor where the survey heard it loudest, and in a tie to each. If something was heard on a floor, but no beacon belongs to it, the server exits with 2, and names the lowest such floor. That check can't ensure that a floor has beacons throughout, since a single one passes it. Leaving the floor unsurveyed is no cure, as its shoppers still hear the other floor's beacons.

Every floor and corridor in earshot of the beacons must be surveyed. There's no limit on how faint a phone may be, so a shopper somewhere that wasn't surveyed can sound like a faint phone somewhere that was. They may be told that the server can't tell, or they may be placed on the wrong corridor or floor, with an uncertainty that doesn't cover where they are and an exit that isn't their nearest. If any corridors have no point that heard four beacons, the server prints one warning on standard error before it listens, and then serves as usual. It gives their number and up to 20 ids, lowest first.

    underground: warning: no point heard four beacons on 2 corridors: 2, 3

A point that heard fewer than four beacons can't be the answer, but it's a rival wherever those beacons are loud, unless they seem to have been moved or the rule below leaves it out. So the server will more often be unable to tell on the corridors nearby, and it's worth surveying such a point again.

Such a poor point never shortens the stretch that a good one stands for. The stretch of a point that heard four or more beacons is measured as if those that heard fewer weren't there, so the uncertainty is wider beside them. But a point that caught four faint beacons and missed the loud ones counts as good, and can still mislead. If the example's last three points on corridor 3 had caught only 101, 102, 103 and 104, a shopper 25 m along would be told 14.8 m, ±2.6 m.

## How it works
Strengths are only compared with each other, so a phone's faintness cancels out. Each survey point is scored on how well it fits, and a beacon that's over 13 dB out of line with the rest costs the same however far out it is, loud or faint. A point also pays for a beacon that only one side heard, if the other should have heard it too. That's judged from the faintest readings on each side, leaving out any strays. A moved beacon always fits its old place, so a point where only one or two beacons agree gets no help from any that disagree at the best point where four do. The best point is averaged with its neighbours on the same corridor. All the other likely points, on any floor, go into the uncertainty or the decision that it can't tell.

Four beacons that agree are enough for a position. If one's wrong strength happens to fit another place along with the rest, the readings can't show it, and it can mislead, mostly when the phone hears only four or five. On the example survey, a phone 10 m along corridor 2 that hears `104=-74 105=-61 107=-76 106=-48`, where 106 should be -73, is told 19.3 m, ±6.8 m.

Call the best of the points where four beacons agree the leader. A far-off point that heard little is no rival, and can't be the best either, when all of these hold:
- It heard only one or two of the phone's beacons, of the 20 that are used.
- The leader's fit is good enough for a position: at least three agree for each that doesn't, and its score is within the limit.
- At least four of the beacons that agree at the leader weren't heard at that point.
- The shortest walk between it and the leader, stairs included and ignoring one-ways, is over 25 m, or there's none. At exactly 25 m it's still a rival.

## What's proved
These hold for every survey that loads and every datagram. They're about the replies that are made, and don't say that a request can't panic. Nor do they say that the shopper is really at the reply's place, or within its uncertainty, which is only tested. They rely on the proofs of Stet's own libraries, including its shortest paths.

**Requests**
- A datagram of up to 1,284 bytes is answered exactly when it has either mark and a whole header. The reply has the matching mark and the request's id, and is sent once, unchanged, to its sender.
- The status is 1 exactly when the request is malformed, as the tables say. Otherwise the readings, options and exit that are used are those in its bytes.
- Failing that, it's 6 exactly when an exit is chosen that isn't in the survey. Failing that, it's 2 exactly when the request has fewer than four different beacons that any survey point heard.
- However often one of those beacons is listed, it's given one strength, within half a dB of the mean of its readings. If no beacon is listed twice, each keeps its own reading. Which way a half is rounded is only tested, and so is how those strengths are then scored.
- Unless its status is 1 or 6, `WAY?` gets the "can't tell" that `LOC?` would, or else status 8 or 7, or the same position and uncertainty.
- Reordering a well-formed request's readings doesn't change one byte of the reply, if both are answered.
- Nor does making every reading fainter by the same amount, even if a mean is halfway. A fainter phone that misses some readings may get a different answer, even if it still hears every beacon.
- A reply is never larger than its request, so a forged sender can't use the server to multiply traffic.

**Positions, however the points are scored**
- The loaded corridors, stairs and exits are exactly the survey file's, with their kinds, one-ways and which exits are step-free, and so are each point's place and beacons. There are at most 65,535 stairs, and every junction can reach an exit. This starts once the JSON has been read.
- Every floor where anything was heard has a beacon that was heard no louder on any other.
- The stretch of a point that heard four or more beacons takes in every spot on its corridor that has no nearer such point. That it's no longer than it need be is only tested.
- The floor, corridor and place in a reply's bytes are on one of those corridors, between its ends.
- The place is within 10 m of a survey point on the same corridor that heard at least four of the request's beacons.
- For `LOC?`, and for `WAY?` with no option, there's a route from that place to the reply's exit that's exactly the reply's walk, and no route to any exit is shorter. These routes never go against a one-way.

**Directions, for a shopper who's been located**
- The route's legs lead from the position to the reply's exit without a gap, and never against a one-way. Each has the kind, number, direction, floor and length that the survey gives it, but for the first, which starts at the position. They add up to the walk, and no allowed route is shorter.
- If an exit is chosen, the route ends there. A step-free route has no stairs or escalator, and ends at a step-free exit.
- The status is 8 exactly when the request is for step-free, and a corridor on the position's floor is within the uncertainty only by stairs or an escalator. So no step-free route is given there.
- Failing that, it's 7 exactly when there's no allowed route whose walk fits. With no option it's never 7, and the exit and walk are `LOC?`'s.
- The reply's bytes have the whole route's number of legs, and as many of its first legs as fit.

**From the scores to the reply**

The scoring itself is only tested, so these rules take the following as given:
- which 20 beacons are used, and which of them agree at each point
- each point's score, its weight (how likely it is) and, but for the rule above, the stretch of corridor that it stands for
- the limit on the score, and that no point is counted twice
- that a point has no score just when it heard none of the 20, or only ones that seem to have been moved

Given those, for a request that doesn't get status 1, 2 or 6:
- A point with a score is left out as far off exactly when the four conditions under "How it works" hold. One where three beacons agree is never left out.
- Of the points that remain, the one with the best score is taken as the best. Each that's likely enough to have a weight is counted, with the weight of its own score.
- The status is 3 exactly when the best point has fewer than four beacons that agree, or fewer than three for each that doesn't, or a score over the limit.
- Failing that, it's 4 exactly when the best point's floor has under 95% of the weight, or a point on another floor has at least a quarter of the best's.
- The reply's place is the weighted mean of just those points that are on the best's corridor and within 10 m of it. So it's never a blend of floors.
- The reply's uncertainty is the shortest walk from that place, ignoring one-ways, that covers 95% of the weight and every point with at least a quarter of the greatest weight, along with their stretches. If that's over 25 m the status is 5, and otherwise the shopper is located.

## What's only tested
- Reading the survey's JSON, keeping its strengths, and that a sound survey is accepted. Which floor is named for having no beacons is tested on generated surveys.
- That kinds and directions never change a position, its uncertainty or a "can't tell", by comparing generated surveys with and without them. What's proved is that the walks for those use every corridor and stairs, both ways.
- That a request is still answered when it's reordered or fainter, by comparing whole replies to generated requests with repeats.
- That a beacon that isn't in the survey doesn't change which way a half is rounded.
- The warning of corridors where no point heard four beacons, on generated surveys.
- That the example phone prints what this page shows.
- That a datagram of over 1,284 bytes gets no reply, and that the socket's datagrams reach the proved code as they were sent.
- Choosing the 20 loudest beacons, and the stretch that a point stands for, against plain versions on generated inputs.
- Scoring a point, which includes deciding which beacons agree and discounting the others, and turning scores into weights. Whole answers are tested on both sides of the 20 loudest, of three that agree for each that doesn't, and of the limit on the score.
- That a beacon that's far too loud or far too faint is discounted. This is tried on generated patterns and surveys, in the simulated station, and by adding each beacon at each strength to the five loudest of each point in the example survey.
- That odd surveys and requests cause no panic. Indexes, overflow and a few assumptions, such as that the best point has a weight, are checked at run time. A panic would end only that request, or stop the server from starting if it came while the survey was loading.
- Accuracy, in a simulated station of two floors with 4 dB of noise, and not in a real one. Each row is 1,000 shoppers, and "misled" means on the wrong floor or over 25 m out. In all but the last row, the truth is within the uncertainty for at least 95% of those who are located.

| Case | Located | Misled |
|-|-|-|
| An ordinary phone | 980 or more | 0 |
| A phone that's 10 dB fainter | 850 or more | 0 |
| A phone that's 15 dB fainter, and seldom hears four beacons | 300 or more | 0 |
| A beacon has been moved to or from the shopper's spot | 950 or more | at most 2 |
| A beacon is far too faint, at -100, -110 or -127 dBm, whether or not it belongs there | 950 or more | at most 2 |
| Three survey points in ten have a stray reading that's as faint | 980 or more | 0 |
| One survey point in twenty heard a single beacon, any one of those in earshot | 900 or more | 0 |
| The same, but it's always the loudest | 800 or more | 0 |
| The right beacons, with random strengths | at most 20 | |

In a crowd, where each scan is 5 dB fainter, has 6 dB of noise and lacks half of the beacons, 300 to 400 are located from one scan. From two it's 800 or more, and from three 950 or more, with none misled.

With a surveyor who hears only about five beacons at each point, and not 13, 750 or more are located. A beacon that's moved to the shopper's spot leaves at least four in five as many, with at most 2 misled, or 4 if it came from 25 m away. At least 95% are within the uncertainty there too.

Leaving out far-off points has a cost. Where one point in twenty heard a single beacon, it raises those who are located from 60% to 92%, or from 71% to 81% if that beacon is always the loudest. If it's always the faintest, it's from 60% to 96% over ten surveys, with 2% outside their uncertainty. But on a corridor where every point kept only its loudest beacon, the shopper's own point can be left out, and about 5 shoppers in 1,000 are outside their uncertainty, where 1 would be without the rule. That's the mean of ten surveys, and the worst had 18. Only about 50 in 1,000 are located there, so it's 9% of those. If each point kept its two loudest it's 3 in 1,000, and with three it's 2.

It's far worse if each point on that corridor kept only its faintest beacon, since such a point is a weak rival to the next corridor's. Then 102 shoppers in 1,000 are outside their uncertainty. With the two faintest it's 66, and with three it's 53.

The uncertainty's "19 times in 20" takes an averaged survey and a fairly full scan. This is how many of those who are located are outside it, over five surveys.

| At each survey point | The phone's scan lacks a tenth of the beacons | It lacks half |
|-|-|-|
| Several scans were averaged | 2% | 7% |
| There was a single scan, as noisy as a phone's | 7% | 11% |
| That scan also lacked a tenth of the beacons | 9% | 14% |
