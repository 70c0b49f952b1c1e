# Where Am I Underground
Satellite positioning doesn't reach the shopping passages beneath a station, so this server locates a shopper by radio beacons. A phone sends one UDP datagram with the beacons that it hears and their strengths. The server compares them with a survey of the station. It replies with a floor, a place along a corridor, an uncertainty and the nearest exit, or it says that it can't tell. It can also give directions to an exit, step-free if need be. It keeps nothing between requests.

- To try it, read [Running it](#running-it).
- To write a phone's app, read [The protocol](#the-protocol).
- To run it in a station, read [The survey](#the-survey) and [Limits](#limits).
- To judge how far to trust it, read [How it works](#how-it-works), [What's proved](#whats-proved) and [What's only tested](#whats-only-tested).

## Running it
Build the server, and start it with the example survey, which is of a small made-up station.

    stet build
    tmp/main --listen 127.0.0.1:9000 --survey example/survey.json

Then play a phone from another terminal. Each argument is a beacon's id and its strength in dBm.

    $ example/ask.py 127.0.0.1 9000 101=-78 102=-61 103=-74 104=-83 107=-84
    floor -1, corridor 1, 14.6 m along, ±7.1 m; exit 1 is 14.6 m away

The answer is the same for a phone that hears everything 12 dB more faintly, and for one that also hears beacon 201, which has been carried up from the floor below. Two beacons are too few.

    $ example/ask.py 127.0.0.1 9000 101=-90 102=-73 103=-86 104=-95 107=-96
    floor -1, corridor 1, 14.6 m along, ±7.1 m; exit 1 is 14.6 m away
    $ example/ask.py 127.0.0.1 9000 101=-78 102=-61 103=-74 104=-83 107=-84 201=-45
    floor -1, corridor 1, 14.6 m along, ±7.1 m; exit 1 is 14.6 m away
    $ example/ask.py 127.0.0.1 9000 101=-78 102=-61
    can't tell: too few known beacons

A single scan is often too poor in a crowd, so a phone may send several at once. Here are three scans that each missed some beacons, and then two that heard only three between them.

    $ example/ask.py 127.0.0.1 9000 101=-76 102=-57 103=-74 102=-63 104=-83 107=-85 101=-80 102=-63 107=-83
    floor -1, corridor 1, 14.6 m along, ±7.1 m; exit 1 is 14.6 m away
    $ example/ask.py 127.0.0.1 9000 101=-78 102=-61 103=-74 101=-78 102=-61 103=-74
    can't tell: too few known beacons

To try directions, stop the server, and start it with the same station after a down escalator, a lift and a step-free exit were added.

    tmp/main --listen 127.0.0.1:9000 --survey example/with-lift.json

Add `--way` for the nearest exit, or either or both of `--exit ID` and `--step-free`.

    $ example/ask.py 127.0.0.1 9000 --way 102=-88 103=-86 201=-81 202=-73 203=-58 204=-73
    floor -2, corridor 4, 20.0 m along, ±2.5 m; exit 2 is 62.0 m away
    1. follow corridor 4 to its start, 20.0 m
    2. take stairs 1 to floor -1, 12.0 m
    3. follow corridor 3 to its end, 30.0 m
    leave by exit 2
    $ example/ask.py 127.0.0.1 9000 --step-free 102=-88 103=-86 201=-81 202=-73 203=-58 204=-73
    floor -2, corridor 4, 20.0 m along, ±2.5 m; exit 2 is 80.0 m away
    1. follow corridor 4 to its end, 10.0 m
    2. take lift 3 to floor -1, 20.0 m
    3. follow corridor 2 to its start, 20.0 m
    4. follow corridor 3 to its end, 30.0 m
    leave by exit 2
    $ example/ask.py 127.0.0.1 9000 --exit 2 101=-78 102=-61 103=-74 104=-83 107=-84
    floor -1, corridor 1, 14.6 m along, ±7.1 m; exit 2 is 55.4 m away
    1. follow corridor 1 to its end, 25.4 m
    2. follow corridor 3 to its end, 30.0 m
    leave by exit 2
    $ example/ask.py 127.0.0.1 9000 --exit 1 --step-free 101=-78 102=-61 103=-74 104=-83 107=-84
    there's no route

If a request is refused, the example phone prints the reason on standard error and exits with 1. The server exits with 0 on SIGTERM, 2 if it can't start, and 1 if its socket fails.

With 61 km of corridors and 13,680 survey points, the server gave over 10,000 positions a second on one core, in 21 MB. Directions with an option add about 0.1 ms there. With as many corridors and stairs as there can be, and a route along them all, a request takes about 10 ms.

## The protocol
A request is one datagram, and so is its reply. Numbers are big-endian, and distances are in centimetres. A datagram gets no reply unless it begins with `LOC?` or `WAY?` and is 9 to 1,284 bytes long. A phone that gets no reply should ask again.

### Positions
| Request | Bytes | |
|-|-|-|
| `LOC?` | 4 | |
| id | 4 | any number, which the reply repeats |
| count | 1 | how many readings follow, from 0 to 255, including repeats |
| each reading | 4 + 1 | a beacon's id, and its strength in dBm, signed, from -127 to -1 |

A beacon that isn't in the survey is ignored. A beacon may be listed more than once, in any order. It then counts as one beacon, and its strength is the mean of its readings, to the nearest dBm.

A mean that's exactly halfway goes to an even number of dB from the loudest of the survey's beacons whose mean isn't halfway, so that a fainter phone gets the same answer. If every mean is halfway, the loudest goes up, and the others are counted from it.

| Reply | Bytes | |
|-|-|-|
| `LOC!` | 4 | |
| id | 4 | |
| status | 1 | the rest follows only if this is 0 |
| floor | 1 | signed |
| corridor | 2 | its id in the survey |
| along | 4 | from the corridor's `from` end |
| uncertainty | 2 | the shopper should be within this walk of the place, 19 times in 20, but see [Limits](#limits) |
| exit | 2 | its id in the survey |
| walk | 4 | from the place to that exit, which is the nearest without going against a one-way |

| Status | Meaning |
|-|-|
| 0 | Located |
| 1 | Bad request: the size doesn't match the count, or any reading's strength is out of range |
| 2 | Can't tell: fewer than four different beacons are in the survey |
| 3 | Can't tell: nowhere in the survey sounds enough like that |
| 4 | Can't tell: it could be more than one floor |
| 5 | Can't tell: the uncertainty would be over 25 m |

### Directions
A request for directions is laid out like `LOC?`, but is marked `WAY?`. These follow the readings, so there's room for at most 254 of those.

| Request | Bytes | |
|-|-|-|
| options | 1 | 1 for a chosen exit, 2 for step-free, 3 for both, or 0 |
| exit | 2 | ignored unless one is chosen |
| padding | any | zeros, which make room for the reply |

The route is the shortest allowed one to the chosen exit, or else to any exit. It never goes against a one-way. A step-free route uses only corridors, lifts and ramps, and ends at a step-free exit. With no option, the exit and walk are `LOC?`'s.

The reply is marked `WAY!`, and has the first of these statuses that applies. Only 0 has more than 9 bytes.

| Status | Meaning |
|-|-|
| 1 | Bad request: a field is missing, the options are over 3, the padding isn't zeros, or the readings are bad as in `LOC?` |
| 6 | The chosen exit isn't in the survey |
| 2 to 5 | Can't tell, as `LOC?` would say for these readings |
| 8 | Too near steps: the request is for step-free, and the shopper may be on the other side of some |
| 7 | There's no allowed route, or its walk doesn't fit in 4 bytes |
| 0 | `LOC!`'s fields follow, with this route's exit and walk. Then come the number of legs in the whole route, in 4 bytes, and the legs in order |

A step-free request gets status 8 if a corridor on the position's floor is within the uncertainty by the shortest walk, but not by any walk without stairs or escalators. Both walks start at the position and ignore one-ways, and exactly the uncertainty counts as within it. The example phone prints `too near steps: move away from them and ask again`.

| Each leg | Bytes | |
|-|-|-|
| kind | 1 | 0 corridor, 1 stairs, 2 escalator, 3 lift, 4 ramp |
| number | 2 | a corridor's id, or the stairs' place in the survey's list, from 1 |
| direction | 1 | 0 towards `to`, 1 towards `from` |
| floor | 1 | at the leg's end, signed |
| length | 4 | |

The first leg runs from the position to an end of its corridor, and is left out if its length is 0. Every other leg is a whole corridor or stairs, and the lengths add up to the walk. The reply carries as many whole legs as fit in the request's size, first ones first. It takes 28 bytes and 9 for each leg, so the largest request gets up to 139.

## The survey
The survey is a JSON file like [example/survey.json](example/survey.json). It's read once, at the start, and has five lists.

| List | What each entry has |
|-|-|
| `walkways.junctions` | A junction has a `name`, and a `floor` from -128 to 127. |
| `walkways.corridors` | A corridor has an `id` from 0 to 65,535. It runs `from` one junction, which is its start, `to` another on the same floor, for a `length_cm` of 1 cm to 10 km. |
| `walkways.stairs` | Stairs have `from`, `to` and `length_cm` too, but have no id and may change floors. Their `kind` is `stairs` (the default), `escalator`, `lift` or `ramp`. Those with `one_way: true` can only be taken from `from` to `to`, and everything else goes both ways. This list may be left out, and may have up to 65,535 entries. |
| `walkways.exits` | An exit has an `id` from 0 to 65,535, and is `at` a junction. It's step-free only if it has `step_free: true`. |
| `points` | A point has a `corridor`, an `along_cm` from that corridor's start, and the `[beacon, dBm]` pairs that were `heard` there. Beacons and strengths have the same ranges as in a request. |

Survey every corridor from end to end, about every 5 m, and average several scans at each point. A point is *good* if it heard four or more beacons, and *poor* if it heard fewer. One that heard nothing counts as not surveyed.

The server refuses to start, and says why, if the survey breaks that format or has any of these faults:
- It has an unknown field. Starting the server with `STET_UNKNOWN_KEYS=warn` makes that only a warning.
- Two junctions have the same name, or two corridors or two exits have the same id.
- It names a junction or a corridor that doesn't exist.
- A junction has no way to an exit without going against a one-way, or its nearest exit is over 4,293,967,295 cm away, which might not fit in a reply.
- It has no points, or a point is past the end of its corridor or lists a beacon twice.
- Something was heard on a floor, but no beacon belongs to it. A beacon belongs to the floor where the survey heard it loudest, and in a tie to each. The server names the lowest such floor.

If any corridors have no good point, the server prints one warning on standard error before it listens, and then serves as usual. The warning gives their number and up to 20 ids, lowest first.

    underground: warning: no point heard four beacons on 2 corridors: 2, 3

## Limits
These are the known ways to get a wrong answer, or none. The examples use the example survey, and the rates come from a simulated station.

### What the survey can get wrong
- **Every floor and corridor in earshot of the beacons must be surveyed.** There's no limit on how faint a phone may be, so a shopper somewhere that wasn't surveyed can sound like a faint phone somewhere that was. If they're located at all, it's on the wrong corridor or floor, and their uncertainty and exit may be wrong too.
- **Every floor needs its own beacons throughout.** Where a floor hears only another's, a keen phone there sends the same readings as a faint one on the other floor, and may be put on it. The check at the start can't ensure this, since a single beacon passes it.
- **A corridor that was measured from the wrong end is accepted,** with no warning. If corridor 3's points are reversed, a shopper at exit 2 is told that it's 29.7 m away, ±7.2 m.
- **Poor points are worth surveying again.** A poor point can't be the answer, but it can be a rival wherever its beacons are loud. So the uncertainty is wider nearby, and the server more often can't tell.
- **A whole corridor of poor points can mislead,** since the shopper's own point may be left out as far off. If each point kept only its one, two or three loudest beacons, then 5, 3 or 2 shoppers in 1,000 there are outside their uncertainty, though few are located at all. If each kept its faintest, it's 102, 66 or 53 who are outside.
- **A point that caught four faint beacons and missed the loud ones counts as good.** If the last three points on corridor 3 had caught only 101, 102, 103 and 104, a shopper 25 m along would be told 14.8 m, ±2.6 m.
- **With `STET_UNKNOWN_KEYS=warn`, a misspelled field is dropped.** If it's `one_way`, shoppers may be sent up a down escalator. If it's `stairs`, and every junction still has a way to an exit, the server starts with no stairs at all. Shoppers may then be sent to an exit that isn't their nearest, or be given a position when the floor is in doubt.

### What the beacons can get wrong
- **One wrong beacon can mislead if it happens to fit another place along with the rest.** This is mostly when the phone hears only four or five. A phone 10 m along corridor 2 that hears `104=-74 105=-61 107=-76 106=-48`, where 106 should be -73, is told 19.3 m, ±6.8 m.
- **Two swapped beacons can mislead.** If 107 and 109 are swapped, a shopper 10 m along corridor 3 is told 29.2 m, ±6.7 m.

### What a phone can get wrong
- **A request's scans must all come from one spot,** so a phone that's moving should send only its latest. With ten scans 1.4 m apart, 48% of the walkers who were located were outside their uncertainty. Scans from both ends of the stairs can give the floor that the shopper has just left.
- **Strays add up across scans,** since each counts in full. The first scan under "Running it" gets the same position with a stray `201=-105` or `202=-105`, but both of those scans in one request get status 3.
- **The uncertainty's "19 times in 20" takes an averaged survey and a fairly full scan.** This table gives how many of those who are located are outside it, over five surveys.

| At each survey point | The phone's scan lacks a tenth of the beacons | It lacks half |
|-|-|-|
| Several scans were averaged | 2% | 7% |
| There was a single scan, as noisy as a phone's | 7% | 11% |
| That scan also lacked a tenth of the beacons | 9% | 14% |

### What the server doesn't do
- **It places nobody on stairs.** A shopper there is placed on a corridor near one end of them. On the example with a lift, one who's on the down escalator is put upstairs, and told that exit 1 is 5.3 m away, though it's back up the escalator.
- **It doesn't notice steps beyond the uncertainty.** A shopper who's placed further out than that may be sent across them on a step-free route.
- **It doesn't log, sign or encrypt requests.** Anyone who can reach the port may ask.

## How it works
The server uses the 20 loudest of the phone's beacons that are in the survey. It only compares their strengths with each other, so a phone's faintness cancels out.

Each survey point that heard any of them gets a *cost*, which is lower the better it fits. A beacon that's over 13 dB out of line with the rest *disagrees*, and costs the same however far out it is, loud or faint. A point also pays for a beacon that only one side heard, if the other should have heard it too. A fit is *convincing* if at least four beacons agree, at least three agree for each that doesn't, and its cost is within a limit.

The best of the points where four beacons agree is the *leader*. A point that heard few beacons has little to count against it, so the leader is used to make two corrections.

First, a far-off point is left out when all of these hold:
- It heard only one or two of the 20 beacons.
- The leader's fit is convincing.
- At least four of the beacons that agree at the leader weren't heard at that point.
- The shortest walk between it and the leader, stairs included and ignoring one-ways, is over 25 m, or there's none.

Second, the beacons that disagree at the leader are taken to have been moved. A moved beacon always fits its old place, so a point where only one or two beacons agree gets no help from them.

The costs then become *weights*, which say how likely each point is. The best point is averaged with its neighbours on the same corridor to give the place. The other likely points are its rivals, and they go into the uncertainty or the decision that the server can't tell.

The uncertainty also includes each likely point's *reach*, which is how much of its corridor it stands for. A good point reaches halfway to the next good one, or else to the corridor's end, as if the poor ones weren't there.

## What's proved
These hold for every survey that loads and every datagram. They're about the replies that are made, and don't say that a request can't panic. Nor do they say that the shopper is really at the reply's place, or within its uncertainty. They rely on the proofs of Stet's own libraries, including its shortest paths.

### Requests
- A datagram of up to 1,284 bytes is answered exactly when it has either mark and a whole header. The reply has the matching mark and the request's id, and is sent once, unchanged, to its sender.
- The status is 1 exactly when the request is malformed, as the tables say. Otherwise the readings, options and exit that are used are those in its bytes.
- Failing that, it's 6 exactly when an exit is chosen that isn't in the survey. Failing that, it's 2 exactly when the request has fewer than four different beacons that any survey point heard.
- However often one of those beacons is listed, it's given one strength, within half a dB of the mean of its readings. If no beacon is listed twice, each keeps its own reading.
- Unless its status is 1 or 6, `WAY?` gets the "can't tell" that `LOC?` would, or else status 8 or 7, or the same position and uncertainty.
- Reordering a well-formed request's readings doesn't change one byte of the reply, if both are answered.
- Nor does making every reading fainter by the same amount, so long as none of them is lost.
- A reply is never larger than its request, so a forged sender can't use the server to multiply traffic.

### The survey
- Once the JSON has been read, the loaded corridors, stairs and exits are exactly the file's, with their kinds, one-ways and which exits are step-free. So are each point's place and beacons.
- There are at most 65,535 stairs, and every junction can reach an exit.
- Every floor where anything was heard has a beacon that was heard no louder on any other.
- A good point's reach takes in every spot on its corridor that has no nearer good point.

### Positions
- The floor, corridor and place in a reply's bytes are on one of the survey's corridors, between its ends.
- The place is within 10 m of a survey point on the same corridor that heard at least four of the request's beacons.
- For `LOC?`, and for `WAY?` with no option, there's a route from that place to the reply's exit that's exactly the reply's walk, and no route to any exit is shorter. These routes never go against a one-way.

### Directions
These hold for a shopper who's been located.
- The route's legs lead from the position to the reply's exit without a gap, and never against a one-way. Each has the kind, number, direction, floor and length that the survey gives it, but for the first, which starts at the position. They add up to the walk, and no allowed route is shorter.
- If an exit is chosen, the route ends there. A step-free route has no stairs or escalator, and ends at a step-free exit.
- The status is 8 exactly when the request is for step-free, and a corridor on the position's floor is within the uncertainty only by stairs or an escalator. So no step-free route is given there.
- Failing that, it's 7 exactly when there's no allowed route whose walk fits. With no option it's never 7, and the exit and walk are `LOC?`'s.
- The reply's bytes have the whole route's number of legs, and as many of its first legs as fit.

### From the costs to the reply
Fitting the points is only tested. So these proofs take as given which 20 beacons are used, which of them agree at each point, the limit on the cost, and each point's cost, weight and reach. They also assume that no point is counted twice, and that a point has no cost just when it heard none of the 20, or only moved ones.

Given those, the following hold for a request that doesn't get status 1, 2 or 6:
- A point with a cost is left out as far off exactly when the four conditions under "How it works" hold. One where three beacons agree is never left out.
- Of the points that remain, the one with the least cost is taken as the best. Each that's likely enough to have a weight is counted, with the weight of its own cost.
- The status is 3 exactly when the best point's fit isn't convincing.
- Failing that, it's 4 exactly when the best point's floor has under 95% of the weight, or a point on another floor has at least a quarter of the best's.
- The reply's place is the weighted mean of just those points that are on the best's corridor and within 10 m of it. So it's never a blend of floors.
- The reply's uncertainty is the shortest walk from that place, ignoring one-ways, that covers 95% of the weight and every point with at least a quarter of the greatest weight, along with their reaches. If that's over 25 m the status is 5, and otherwise the shopper is located.

## What's only tested
Run `stet prove` for the proofs, and `stet test --scripts` for the tests. Only tests check the following:
- The survey's JSON is read correctly, its strengths are kept, and a sound survey is accepted. The right floor is named for having no beacons, and the right corridors in the warning.
- The kinds and directions of stairs never change a position, its uncertainty or a "can't tell". What's proved is that the walks for those use every corridor and stairs, both ways.
- A request is still answered when it's reordered or fainter.
- A half is rounded as the protocol says, whatever beacons that aren't in the survey are listed.
- A datagram of over 1,284 bytes gets no reply, and the socket's datagrams reach the proved code as they were sent.
- The 20 loudest beacons are the ones that are used, and no reach is longer than it need be.
- Points get the costs and weights that they should, so a beacon that's far too loud or far too faint is discounted.
- Odd surveys and requests cause no panic. One would end only that request, or stop the server from starting if it came while the survey was loading.
- The example phone prints what this page shows.

### Accuracy
Accuracy has been measured in a simulated station of two floors with 4 dB of noise, and not in a real one. Each row is 1,000 shoppers, and "misled" means on the wrong floor or over 25 m out. In all but the last row, the truth is within the uncertainty for at least 95% of those who are located.

| Case | Located | Misled |
|-|-|-|
| An ordinary phone | 980 or more | 0 |
| A phone that's 10 dB fainter | 850 or more | 0 |
| A phone that's 15 dB fainter, and seldom hears four beacons | 300 or more | 0 |
| A beacon has been moved to or from the shopper's spot | 950 or more | at most 2 |
| A beacon is far too faint, at -100, -110 or -127 dBm, whether or not it belongs there | 950 or more | at most 2 |
| Three survey points in ten have a stray reading that's as faint | 980 or more | 0 |
| One survey point in twenty heard a single beacon, any one of those in earshot | 900 or more | 0 |
| The same, but it's always the loudest | 800 or more | 0 |
| The same, but it's always the faintest (the mean of ten surveys) | 950 or more | 0 |
| The right beacons, with random strengths | at most 20 | |

In a crowd, where each scan is 5 dB fainter, has 6 dB of noise and lacks half of the beacons, 300 to 400 are located from one scan. From two it's 800 or more, and from three 950 or more, with none misled.

With a surveyor who hears only about five beacons at each point, and not 13, 750 or more are located. A beacon that's moved to the shopper's spot leaves at least four in five as many, with at most 2 misled, or 4 if it came from 25 m away. At least 95% are within the uncertainty there too.
