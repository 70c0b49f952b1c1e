#!/usr/bin/env python3
"""Asks the server where a phone is: ask.py HOST PORT BEACON=DBM ..."""
import random
import socket
import struct
import sys

REFUSALS = {
    1: "bad request",
    2: "can't tell: too few known beacons",
    3: "can't tell: nowhere in the survey sounds like that",
    4: "can't tell: it could be more than one floor",
    5: "can't tell: it could be places that are far apart",
}

if len(sys.argv) < 3:
    sys.exit(__doc__)
host, port, *heard = sys.argv[1:]
request = struct.pack(">4sIB", b"LOC?", random.getrandbits(32), len(heard))
for reading in heard:
    request += struct.pack(">Ib", *map(int, reading.split("=")))

with socket.socket(socket.AF_INET, socket.SOCK_DGRAM) as phone:
    phone.settimeout(2)
    phone.connect((host, int(port)))
    phone.send(request)
    reply = phone.recv(24)

if reply[8] != 0:
    sys.exit(REFUSALS[reply[8]])
floor, corridor, along, uncertainty, exit_id, walk = struct.unpack(">bHIHHI", reply[9:])
print(f"floor {floor}, corridor {corridor}, {along / 100:.1f} m along, ±{uncertainty / 100:.1f} m;",
      f"exit {exit_id} is {walk / 100:.1f} m away")
