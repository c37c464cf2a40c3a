#!/usr/bin/env python3
# Runs the built server on real sockets and a real disk. The test runner sets PROGRAM and PORT.
import csv
import functools
import glob
import json
import math
import operator
import os
import socket
import subprocess
import time
from datetime import datetime, timezone

ADDRESS = ("127.0.0.1", int(os.environ["PORT"]))
COMMAND = [os.environ["PROGRAM"], "--listen", "%s:%d" % ADDRESS]
COMMAND += ["--permit", "permit.json", "--data", "data"]
INSIDE, OUTSIDE = "02430.000", "02530.000"

machine = socket.socket(socket.AF_INET, socket.SOCK_DGRAM)
machine.settimeout(60)


def frame(body):
    return f"${body}*{functools.reduce(operator.xor, body.encode()):02X}\r\n"


def clock():
    time.sleep(0.002)  # Two different positions mustn't have the same time.
    return datetime.now(timezone.utc).strftime("%H%M%S.%f")[:-3]


def gga(longitude):
    return frame(f"GNGGA,{clock()},6130.000,N,{longitude},E,4,12,0.8,120.5,M,19.1,M,,")


def stem(number):
    return frame(f"PHRVS,{number},{clock()}")


def check(datagram, *replies):
    machine.sendto(datagram.encode(), ADDRESS)
    reply = machine.recv(65536).decode()
    assert reply == "".join(frame(f"PHRVR,{fields}") for fields in replies), reply


def circle(longitude, corner_count):
    angles = [2 * math.pi * i / corner_count for i in range(corner_count)]
    return [(61.5 + 0.4 * math.sin(angle), longitude + 0.4 * math.cos(angle)) for angle in angles]


# This is the slowest shape to check, since all of its teeth span the same latitudes.
def comb(corner_count):
    return [(11 + i % 2, 24 + i / 100_000) for i in range(corner_count)] + [(10, 26), (10, 23)]


def save_permit(name, corners):
    boundary = [{"latitude": round(north, 9), "longitude": round(east, 9)} for north, east in corners]
    # The age is generous, so that a slow machine doesn't change a verdict.
    permit = {"name": name, "accepted_qualities": [4], "max_age_seconds": 600, "boundary": boundary}
    with open("permit.new", "w") as file:
        json.dump(permit, file)
    os.replace("permit.new", "permit.json")


def start():
    server = subprocess.Popen(COMMAND, stdout=subprocess.PIPE, stderr=subprocess.PIPE, text=True)
    assert server.stdout.readline().startswith("listening on"), server.stderr.read()
    time.sleep(0.1)  # A position has to be newer than the start.
    return server


def rows(kind):
    found = []
    for path in sorted(glob.glob(f"data/log/*-{kind}.csv")):
        with open(path, newline="") as file:
            found += csv.DictReader(file)
    return found


save_permit("west", circle(24.5, corner_count=4))
server = start()
try:
    inside, logged, outside, refused = gga(INSIDE), stem(1), gga(OUTSIDE), stem(2)
    check(inside + logged, "1,LOGGED")
    check(outside + refused, "2,REFUSED,outside_permit")
    assert subprocess.run(COMMAND, capture_output=True, timeout=60).returncode == 3

    server.kill()
    server.wait()
    server = start()
    check(gga(INSIDE) + logged + refused, "1,LOGGED", "2,REFUSED,outside_permit")

    # This permit is near the limit of 4 MiB.
    save_permit("east", circle(25.5, corner_count=74_000))
    assert any("active permit is east" in line for line in server.stderr)

    # Empty, binary and oversized datagrams get no reply. The last one is as large as is allowed.
    for junk in [b"", bytes(range(256)), stem(3).ljust(8193, "\n").encode()]:
        machine.sendto(junk, ADDRESS)
    numbers = range(100, 390)
    full = gga(OUTSIDE) + "".join(stem(number) for number in numbers)
    check(full.ljust(8192, "\n"), *(f"{number},LOGGED" for number in numbers))

    # While a permit is being checked, the last one stays active, and nothing waits for the check.
    save_permit("comb", comb(corner_count=90_000))
    time.sleep(3)
    machine.settimeout(10)
    check(gga(INSIDE) + stem(4), "4,REFUSED,outside_permit")

    server.terminate()
    assert server.wait(10) == 0
finally:
    server.kill()

expected = [("1", "west")] + [(str(number), "east") for number in numbers]
assert [(row["stem"], row["permit"]) for row in rows("harvest")] == expected
expected = [("2", "west", "outside_permit"), ("4", "east", "outside_permit")]
assert [(row["stem"], row["permit"], row["reason"]) for row in rows("refused")] == expected
