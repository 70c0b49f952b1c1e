# Where Am I Underground
A stateless UDP server that locates a shopper in underground passages. A phone sends the beacons that it hears and their strengths. The server compares them with a survey, and returns a floor, a place along a corridor, an uncertainty and the nearest exit by walking distance, or says that it can't tell.

## Running it
    stet build
    tmp/main --listen 127.0.0.1:9000 --survey example/survey.json

Then play a phone, from another terminal. The second one hears everything 12 dB more faintly, and the third also hears beacon 201, which has been carried up from the floor below.

    $ example/ask.py 127.0.0.1 9000 101=-78 102=-61 103=-74 104=-83 107=-84
    floor -1, corridor 1, 14.6 m along, ±7.1 m; exit 1 is 14.6 m away
    $ example/ask.py 127.0.0.1 9000 101=-90 102=-73 103=-86 104=-95 107=-96
    floor -1, corridor 1, 14.6 m along, ±7.1 m; exit 1 is 14.6 m away
    $ example/ask.py 127.0.0.1 9000 101=-78 102=-61 103=-74 104=-83 107=-84 201=-45
    floor -1, corridor 1, 14.6 m along, ±7.1 m; exit 1 is 14.6 m away
    $ example/ask.py 127.0.0.1 9000 101=-78 102=-61
    can't tell: too few known beacons

The server exits with 0 on SIGTERM, 2 if it can't start, and 1 if its socket fails. With 61 km of corridors and 13,680 survey points, it gave over 10,000 positions a second on one core, in 21 MB.

## The protocol
A request is one datagram, and so is its reply. Numbers are big-endian, and distances are in centimetres. A phone that gets no reply asks again.

| Request | Bytes | |
|-|-|-|
| `LOC?` | 4 | |
| id | 4 | any number, which the reply repeats |
| count | 1 | how many readings follow, from 0 to 255 |
| each reading | 4 + 1 | a beacon's id, and its strength in dBm, signed, from -127 to -1 |

| Reply | Bytes | |
|-|-|-|
| `LOC!` | 4 | |
| id | 4 | |
| status | 1 | the rest follows only if this is 0 |
| floor | 1 | signed |
| corridor | 2 | its id in the survey |
| along | 4 | from the corridor's `from` end |
| uncertainty | 2 | the shopper should be within this walk of the place, 19 times in 20 |
| exit | 2 | its id in the survey |
| walk | 4 | from the place to that exit |

| Status | Meaning |
|-|-|
| 0 | Located |
| 1 | Bad request: the size doesn't match the count, a strength is out of range, or a beacon is listed twice |
| 2 | Can't tell: fewer than four of the beacons are in the survey |
| 3 | Can't tell: nowhere in the survey sounds enough like that |
| 4 | Can't tell: it could be more than one floor |
| 5 | Can't tell: the uncertainty would be over 25 m |

A datagram that doesn't begin with `LOC?`, or isn't 9 to 1,284 bytes long, gets no reply.

## The survey
It's a JSON file like [example/survey.json](example/survey.json), which is made up. It's read once, at the start.
- `walkways.junctions` each have a `name` and a `floor`.
- `walkways.corridors` each have an `id`, and run `from` one junction `to` another on the same floor, for a `length_cm` of up to 10 km.
- `walkways.stairs` are the same, but have no id and may change floors. List lifts and escalators there too. Everything can be walked both ways.
- `walkways.exits` each have an `id`, and are `at` a junction. Every junction needs a way to one.
- `points` each have a `corridor`, an `along_cm`, and the `[beacon, dBm]` pairs that were `heard` there. Survey every corridor from end to end, about every 5 m.

Every floor and corridor in earshot of the beacons must be surveyed. There's no limit on how faint a phone may be, so a shopper somewhere that wasn't surveyed can sound like a faint phone somewhere that was. They may be told that the server can't tell, or they may be placed on the wrong corridor or floor, with an uncertainty that doesn't cover where they are and an exit that isn't their nearest.

## How it works
Strengths are only compared with each other, so a phone's faintness cancels out. Each survey point is scored on how well it fits, and a beacon that's over 13 dB out of line with the rest costs the same however far out it is, loud or faint. A point also pays for a beacon that only one side heard, if the other should have heard it too. That's judged from the faintest readings on each side, leaving out any strays. The best point is averaged with its neighbours on the same corridor. All the other likely points, on any floor, go into the uncertainty or the decision that it can't tell.

## What's proved
These hold for every survey that loads and every datagram. They're about the replies that are made, and don't say that a request can't panic.
- The floor, corridor and place in a reply's bytes are on one of the loaded corridors, between its ends.
- A position is within 10 m of a survey point on the same corridor. In the step that averages, candidates on other floors have no effect at all.
- Reordering the readings doesn't change one byte of the reply.
- Nor does making every reading fainter by the same amount. A phone that loses a beacon altogether may get a different answer.
- With fewer than four known beacons, the answer is that it can't tell. Looking up which are known is only tested.
- A reply is never larger than its request, so a forged sender can't use the server to multiply traffic.

## What's only tested
- Reading a request's readings, and reading the survey.
- The nearest exit and other walking distances, against a plain version on generated plans.
- That a beacon that's far too loud or far too faint is discounted. This is tried on generated patterns, in the simulated station, and by adding each beacon at each strength to the five loudest of each point in the example survey. A beacon whose wrong strength happens to fit another place can still mislead.
- The other reasons for not telling, and that odd surveys and requests cause no panic. A panic would end only that request.
- Accuracy, in a simulated station of two floors with 4 dB of noise, and not in a real one. Each row is 1,000 shoppers, and "misled" means on the wrong floor or over 25 m out. In all but the last row, the truth is within the uncertainty for at least 95% of those who are located.

| Case | Located | Misled |
|-|-|-|
| An ordinary phone | 980 or more | 0 |
| A phone that's 10 dB fainter | 850 or more | 0 |
| A phone that's 15 dB fainter, and seldom hears four beacons | 300 or more | 0 |
| A beacon has been moved to or from the shopper's spot | 950 or more | at most 2 |
| A beacon is far too faint, at -100, -110 or -127 dBm, whether or not it belongs there | 950 or more | at most 2 |
| Three survey points in ten have a stray reading that's as faint | 980 or more | 0 |
| The right beacons, with random strengths | at most 20 | |
