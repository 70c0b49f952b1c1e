#!/usr/bin/env python3
"""Asks the server where a phone is, or for directions from there to an exit."""
import argparse
import random
import socket
import struct
import sys

REFUSALS = {
    1: "bad request",
    2: "can't tell: too few known beacons",
    3: "can't tell: nowhere in the survey sounds like that",
    4: "can't tell: it could be more than one floor",
    5: "can't tell: it could be places that are far apart",
    6: "there's no such exit",
    7: "there's no route",
    8: "too near steps: move away from them and ask again",
}
KINDS = ["corridor", "stairs", "escalator", "lift", "ramp"]
MAX_SIZE = 1284

parser = argparse.ArgumentParser(description=__doc__)
parser.add_argument("host")
parser.add_argument("port", type=int)
parser.add_argument("heard", nargs="*", metavar="BEACON=DBM")
parser.add_argument("--way", action="store_true", help="ask for directions to the nearest exit")
parser.add_argument("--exit", type=int, metavar="ID", help="ask for directions to this exit")
parser.add_argument("--step-free", action="store_true", help="ask for step-free directions")
args = parser.parse_intermixed_args()
options = (1 if args.exit is not None else 0) + (2 if args.step_free else 0)
asks_way = args.way or options != 0

request = struct.pack(">4sIB", b"WAY?" if asks_way else b"LOC?", random.getrandbits(32), len(args.heard))
for reading in args.heard:
    request += struct.pack(">Ib", *map(int, reading.split("=")))
if asks_way:
    # The padding makes room for the reply's legs.
    request = (request + struct.pack(">BH", options, args.exit or 0)).ljust(MAX_SIZE, b"\0")

with socket.socket(socket.AF_INET, socket.SOCK_DGRAM) as phone:
    phone.settimeout(2)
    phone.connect((args.host, args.port))
    phone.send(request)
    reply = phone.recv(MAX_SIZE)

if reply[8] != 0:
    sys.exit(REFUSALS[reply[8]])
floor, corridor, along, uncertainty, exit_id, walk = struct.unpack(">bHIHHI", reply[9:24])
print(f"floor {floor}, corridor {corridor}, {along / 100:.1f} m along, ±{uncertainty / 100:.1f} m;",
      f"exit {exit_id} is {walk / 100:.1f} m away")

if asks_way:
    count, = struct.unpack(">I", reply[24:28])
    legs = list(struct.iter_unpack(">BHBbI", reply[28:]))
    for step, (kind, number, direction, end_floor, length) in enumerate(legs, 1):
        if kind == 0:
            words = f"follow corridor {number} to its {'start' if direction else 'end'}"
        else:
            words = f"take {KINDS[kind]} {number} to floor {end_floor}"
        print(f"{step}. {words}, {length / 100:.1f} m")
    if len(legs) < count:
        print(f"then ask again, for the other {count - len(legs)} of {count} legs")
    else:
        print(f"leave by exit {exit_id}")
