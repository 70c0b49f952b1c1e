#!/usr/bin/env python3
"""Runs the built server on real sockets, with a survey far larger than any station's."""
import contextlib
import json
import math
import os
import pathlib
import random
import re
import socket
import struct
import subprocess
import time

PROGRAM, PORT = os.environ["PROGRAM"], int(os.environ["PORT"])
COMMAND = [PROGRAM, "--listen", f"127.0.0.1:{PORT}", "--survey", "survey.json"]
LISTENING = f"listening on 127.0.0.1:{PORT}\n"
PROJECT = pathlib.Path(__file__).resolve().parent.parent
AT_15_M = "101=-78 102=-61 103=-74 104=-83 107=-84"  # on corridor 1 of the example

# Two floors of 20 by 20 junctions, 40 m apart: 61 km of corridors, with a point every 5 m.
SIDE, BLOCK, BEACON_GRID = 20, 40, 10


def beacon_id(floor, column, row):
    return (-floor << 20) + ((column + 10) << 10) + row + 10


def heard_at(floor, x, y):
    """The 25 beacons around a spot, each with its strength."""
    return [
        (beacon_id(floor, column, row),
         round(-45 - 25 * math.log10(math.hypot(column * BEACON_GRID - x, row * BEACON_GRID - y, 2))))
        for column in range(x // BEACON_GRID - 2, x // BEACON_GRID + 3)
        for row in range(y // BEACON_GRID - 2, y // BEACON_GRID + 3)
    ]


def large_survey():
    junctions, corridors, points = [], [], []
    for floor in (-1, -2):
        for i in range(SIDE):
            for j in range(SIDE):
                junctions.append({"name": f"{floor},{i},{j}", "floor": floor})
                for di, dj in ((1, 0), (0, 1)):
                    if max(i + di, j + dj) == SIDE:
                        continue
                    corridor = len(corridors)
                    corridors.append({"id": corridor, "from": f"{floor},{i},{j}",
                                      "to": f"{floor},{i + di},{j + dj}", "length_cm": 100 * BLOCK})
                    for along in range(0, BLOCK + 1, 5):
                        heard = heard_at(floor, i * BLOCK + di * along, j * BLOCK + dj * along)
                        points.append({"corridor": corridor, "along_cm": 100 * along, "heard": heard})
    walkways = {"junctions": junctions, "corridors": corridors,
                "exits": [{"id": 9, "at": "-1,0,0", "step_free": True}],
                "stairs": [{"from": "-1,0,0", "to": "-2,0,0", "length_cm": 1000, "kind": "lift"}]}
    return {"walkways": walkways, "points": points}


def request(request_id, heard):
    readings = b"".join(struct.pack(">Ib", *reading) for reading in heard)
    return struct.pack(">4sIB", b"LOC?", request_id, len(heard)) + readings


def way_request(request_id, heard, options, exit_id):
    body = request(request_id, heard)[4:] + struct.pack(">BH", options, exit_id)
    return (b"WAY?" + body).ljust(1284, b"\0")


def new_phone():
    phone = socket.socket(socket.AF_INET, socket.SOCK_DGRAM)
    phone.connect(("127.0.0.1", PORT))
    phone.settimeout(10)
    return phone


def ask(datagram):
    """Asks again if there's no reply, as a phone does."""
    with new_phone() as phone:
        phone.settimeout(1)
        for _ in range(30):
            phone.send(datagram)
            try:
                return phone.recv(2000)
            except socket.timeout:
                pass
    raise AssertionError("no reply")


def example(name="survey.json"):
    return json.loads((PROJECT / "example" / name).read_text())


@contextlib.contextmanager
def launched(survey, logs_to_stdout=False, **environment):
    """Starts the server, and never leaves it running. With no survey, it finds whatever file is there."""
    if survey is not None:
        pathlib.Path("survey.json").write_text(json.dumps(survey))
    with open("log.txt", "w") as log, subprocess.Popen(
            COMMAND, stdout=subprocess.PIPE, stderr=subprocess.STDOUT if logs_to_stdout else log,
            text=True, env={**os.environ, **environment}) as server:
        try:
            yield server
        finally:
            server.kill()


def logged():
    return pathlib.Path("log.txt").read_text()


@contextlib.contextmanager
def serving(survey, **environment):
    """Waits until the server listens, and afterwards expects it to stop cleanly."""
    with launched(survey, **environment) as server:
        assert server.stdout.readline() == LISTENING, logged()
        yield
        server.terminate()
        assert server.wait(10) == 0


def expect_refusal(survey, words):
    with launched(survey) as server:
        assert server.wait(60) == 2 and words in logged(), logged()


def check_bad_surveys():
    expect_refusal(None, "survey.json")
    walkways = {"junctions": [{"name": "a", "floor": -1}], "corridors": [], "exits": []}
    expect_refusal({"walkways": walkways, "points": [], "beacons": []}, "the name at column 103 isn't allowed here")
    expect_refusal({"walkways": walkways, "points": []}, "no exit can be reached from junction")
    for change, words in (({"one_way": True}, "landing"), ({"kind": "slide"}, "escalator, lift or ramp")):
        survey = example()
        survey["walkways"]["stairs"][0].update(change)
        expect_refusal(survey, words)


def check_unknown_fields_can_be_allowed():
    survey = {"points": [{"corridor": 1, "along_cm": 0, "heard": [[1, -50]]}], "walkways": {
        "junctions": [{"name": "a", "floor": -1}, {"name": "b", "floor": -1}],
        "corridors": [{"id": 1, "from": "a", "to": "b", "length_cm": 100}],
        "exits": [{"id": 1, "at": "a"}], "stares": []}}
    complaint = "the name at column 252 isn't allowed here"
    expect_refusal(survey, complaint)
    with serving(survey, STET_UNKNOWN_KEYS="warn"):
        assert complaint in logged(), logged()


def check_warning_comes_before_listening():
    ids = ", ".join(map(str, range(1, 21)))
    warning = f"underground: warning: no point heard four beacons on 65535 corridors: {ids}, ...\n"
    with launched(longest_survey(), logs_to_stdout=True) as server:
        lines = [server.stdout.readline(), server.stdout.readline()]
        assert lines == [warning, LISTENING], lines


def run_example_phone(words):
    return subprocess.run([PROJECT / "example/ask.py", "127.0.0.1", str(PORT), *words.split()], timeout=60,
                          capture_output=True, encoding="utf-8")


def expect_phone_refused(words, message):
    ended = run_example_phone(words)
    assert (ended.returncode, ended.stdout, ended.stderr) == (1, "", message + "\n"), ended


def check_readme_examples():
    readme = (PROJECT / "README.md").read_text(encoding="utf-8")
    shown = re.findall(r"^    \$ example/ask.py \S+ \S+ (.*)\n((?:    [^$].*\n)+)", readme, re.M)
    assert len(shown) == 10
    for name, examples in (("survey.json", shown[:6]), ("with-lift.json", shown[6:])):
        with serving(example(name)):
            for words, output in examples:
                ended = run_example_phone(words)
                assert ended.stdout + ended.stderr == output.replace("    ", ""), ended


def check_too_near_steps():
    """Corridor 3 starts at the top of 1 m of stairs, and the shopper is there."""
    survey = example("with-lift.json")
    walkways = survey["walkways"]
    walkways["junctions"].append({"name": "top", "floor": -1})
    walkways["corridors"][2]["from"] = "top"
    walkways["stairs"].append({"from": "crossing", "to": "top", "length_cm": 100})
    heard = "101=-88 102=-84 103=-77 104=-59 105=-75 106=-81 107=-73 108=-81 109=-85 201=-76"
    with serving(survey):
        expect_phone_refused(f"--step-free {heard}", "too near steps: move away from them and ask again")


def check_phone_refusals():
    with serving(example()):
        expect_phone_refused(f"--exit 9 {AT_15_M}", "there's no such exit")
        expect_phone_refused(f"{AT_15_M} 999=0", "bad request")
        expect_phone_refused(f"{AT_15_M} 201=-105 202=-105", "can't tell: nowhere in the survey sounds like that")


def check_phone_with_more_legs_than_fit():
    """A chain of 140 corridors of 1 m leads from the west end to exit 9."""
    survey = example()
    walkways, end = survey["walkways"], "west"
    for corridor in range(11, 151):
        walkways["junctions"].append({"name": str(corridor), "floor": -1})
        walkways["corridors"].append({"id": corridor, "from": end, "to": str(corridor), "length_cm": 100})
        end = str(corridor)
    walkways["exits"].append({"id": 9, "at": end})
    with serving(survey):
        lines = run_example_phone(f"--exit 9 {AT_15_M}").stdout.splitlines()
    assert lines == ["floor -1, corridor 1, 14.6 m along, ±7.1 m; exit 9 is 154.6 m away",
                     "1. follow corridor 1 to its start, 14.6 m",
                     *(f"{step}. follow corridor {step + 9} to its end, 1.0 m" for step in range(2, 140)),
                     "then ask again, for the other 2 of 141 legs"], lines


def check_many_phones(rng):
    phones = [new_phone() for _ in range(50)]
    started = time.monotonic()
    for _ in range(40):
        spots = [(rng.choice((-1, -2)), rng.randrange((SIDE - 1) * BLOCK), BLOCK * rng.randrange(SIDE))
                 for _ in phones]
        for index, phone in enumerate(phones):
            phone.send(request(index, [(beacon, dbm - 12) for beacon, dbm in heard_at(*spots[index])]))
        for index, phone in enumerate(phones):
            floor, x, y = spots[index]
            reply = struct.unpack(">4sIBbHIHHI", phone.recv(2000))
            mark, request_id, status, got_floor, _, _, uncertainty, exit_id, walk = reply
            assert (mark, request_id, status, got_floor, exit_id) == (b"LOC!", index, 0, floor, 9), reply
            true_walk = 100 * (x + y) + (1000 if floor == -2 else 0)
            assert abs(walk - true_walk) <= uncertainty, (reply, spots[index])
    print(f"{2000 / (time.monotonic() - started):.0f} positions a second")


def check_many_routes(rng):
    """There's one exit and no steps, so every option gets the walk that LOC? does."""
    started = time.monotonic()
    for index in range(400):
        heard = heard_at(rng.choice((-1, -2)), rng.randrange((SIDE - 1) * BLOCK), BLOCK * rng.randrange(SIDE))
        reply = ask(way_request(index, heard, index % 4, 9))
        assert reply[:24] == b"WAY!" + ask(request(index, heard))[4:], reply
        walk, count = struct.unpack(">II", reply[20:28])
        lengths = [leg[-1] for leg in struct.iter_unpack(">BHBbI", reply[28:])]
        assert (sum(lengths), len(lengths)) == (walk, count), reply
    print(f"400 routes in {time.monotonic() - started:.2f} s")


def longest_survey():
    """As many corridors and stairs as there can be, end to end. They're each 1 m, and the stairs are ramps."""
    links = [{"from": str(i), "to": str(i + 1), "length_cm": 100} for i in range(65_536 + 65_535)]
    walkways = {"junctions": [{"name": str(i), "floor": 0} for i in range(len(links) + 1)],
                "corridors": [{**link, "id": i} for i, link in enumerate(links[::2])],
                "stairs": [{**link, "kind": "ramp", "one_way": True} for link in links[1::2]],
                "exits": [{"id": i, "at": str(len(links)), "step_free": True} for i in range(65_536)]}
    return {"walkways": walkways, "points": [{"corridor": 0, "along_cm": 40, "heard": heard_at(-1, 0, 0)}]}


def check_longest_route():
    heard = heard_at(-1, 0, 0) + [(beacon, -127) for beacon in range(229)]
    legs = [(0, 0, 0, 0, 60)] + [(4 * (i % 2), (i + 1) // 2, 0, 0, 100) for i in range(1, 139)]
    for options in range(4):
        started = time.monotonic()
        reply = ask(way_request(1, heard, options, 65_535))
        print(f"the longest route, with options of {options}, in {time.monotonic() - started:.3f} s")
        assert struct.unpack(">HII", reply[18:28]) == (65_535 * (options % 2), 13_107_060, 131_071), reply
        assert list(struct.iter_unpack(">BHBbI", reply[28:])) == legs


def check_largest_requests_with_repeats():
    """Each has as many readings as fit, of few beacons or of as many as there can be."""
    heard = heard_at(-1, 100, 0)
    scans = [(beacon, dbm + error) for error in (-9, -4, -2, -1, 0, 0, 1, 3, 5, 7) for beacon, dbm in heard]
    faint = [(beacon_id(-2, column, row), -127) for column in range(23) for row in range(10)]
    for repeated in (scans + heard[:5], heard[:1] + heard + faint[:229], heard + faint[:1] * 230):
        assert len(repeated) == 255
        assert ask(request(1, repeated)) == ask(request(1, heard))
        assert ask(way_request(1, repeated[:254], 3, 9)) == ask(way_request(1, heard, 3, 9))


def check_largest_request_and_flood():
    heard = heard_at(-1, 100, 0)
    faint = [(beacon_id(-2, column, row), -127) for column in range(23) for row in range(10)]
    largest = request(1, heard + faint)
    assert len(largest) == 1284
    expected = ask(request(1, heard))
    assert expected[8] == 0 and ask(largest) == expected

    # One byte more gets no reply, so the first to come back is for the request after it.
    with new_phone() as phone:
        phone.send(request(2, heard + faint) + b"\0")
        phone.send(largest)
        assert phone.recv(2000) == expected

    with new_phone() as flooder:
        for _ in range(100_000):
            flooder.send(largest)
    started = time.monotonic()
    assert ask(largest) == expected
    print(f"answered {time.monotonic() - started:.2f} s after a flood")


check_bad_surveys()
check_unknown_fields_can_be_allowed()
check_warning_comes_before_listening()
check_readme_examples()
check_too_near_steps()
check_phone_refusals()
check_phone_with_more_legs_than_fit()
with serving(large_survey()):
    expect_refusal(None, "in use")
    check_many_phones(random.Random(1))
    check_many_routes(random.Random(2))
    check_largest_requests_with_repeats()
    check_largest_request_and_flood()
with serving(longest_survey()):
    check_longest_route()
