# What the scripts share. The test runner sets PROGRAM and PORT.
import csv
import functools
import glob
import json
import math
import operator
import os
import socket
import subprocess
import time
from datetime import datetime, timezone

ADDRESS = ("127.0.0.1", int(os.environ["PORT"]))

# Places, as a GGA writes them.
INSIDE = "6130.000,N,02430.000,E"  # The middle of the stand, and of the west permit.
OUTSIDE = "6130.000,N,02530.000,E"
IN_NEXT_STAND = "6130.600,N,02430.000,E"

machine = socket.socket(socket.AF_INET, socket.SOCK_DGRAM)
machine.settimeout(60)


def frame(body):
    return f"${body}*{functools.reduce(operator.xor, body.encode()):02X}\r\n"


def now():
    time.sleep(0.002)  # Two different positions mustn't have the same time.
    return datetime.now(timezone.utc)


def hhmmss(moment):
    return moment.strftime("%H%M%S.%f")[:-3]


def gga(place, dated=None):
    return frame(f"GNGGA,{hhmmss(dated or now())},{place},4,12,0.8,120.5,M,19.1,M,,")


def stem(number, dated=None):
    return frame(f"PHRVS,{number},{hhmmss(dated or now())}")


def send(datagram):
    machine.sendto(datagram.encode(), ADDRESS)
    return machine.recv(65536).decode()


def check(datagram, *replies, address="PHRVR"):
    reply = send(datagram)
    assert reply == "".join(frame(f"{address},{fields}") for fields in replies), reply


def circle(longitude, corner_count):
    angles = [2 * math.pi * i / corner_count for i in range(corner_count)]
    return [(61.5 + 0.4 * math.sin(angle), longitude + 0.4 * math.cos(angle)) for angle in angles]


def named(corners):
    return [{"latitude": round(north, 9), "longitude": round(east, 9)} for north, east in corners]


def save_permit(name, corners):
    save_members(name, boundary=named(corners))


# Stand 114 is README.md's permit, and Stand 115 lies north of it.
def save_stand(number, corners_per_side=2):
    south = {114: 61.498, 115: 61.508}[number]
    eastward = [24.495 + 0.01 * i / (corners_per_side - 1) for i in range(corners_per_side)]
    south_side = [(south, east) for east in eastward]
    north_side = [(south + 0.004, east) for east in reversed(eastward)]
    save_permit(f"Stand {number}", south_side + north_side)


def save_members(name, separators=None, **members):
    # The age is generous, so that a slow machine doesn't change a verdict.
    permit = {"name": name, "accepted_qualities": [4], "max_age_seconds": 600, **members}
    with open("permit.new", "w") as file:
        json.dump(permit, file, separators=separators)
    os.replace("permit.new", "permit.json")


def command(data="data"):
    listen = "%s:%d" % ADDRESS
    return [os.environ["PROGRAM"], "--listen", listen, "--permit", "permit.json", "--data", data]


# Runs the server for a `with` block. Unless the block kills it, it then has to shut down cleanly,
# and `printed` has the lines that `wait_for` didn't read.
class Server:
    def __enter__(self):
        pipe = subprocess.PIPE
        self.process = subprocess.Popen(command(), stdout=pipe, stderr=pipe, text=True)
        self.was_killed = False
        assert self.process.stdout.readline().startswith("listening on"), self.process.stderr.read()
        time.sleep(0.1)  # A position has to be newer than the start.
        return self

    def __exit__(self, failure, *_):
        try:
            if not failure and not self.was_killed:
                self.process.terminate()
                self.printed = self.process.communicate(timeout=10)[1]
                assert self.process.returncode == 0, self.printed
        finally:
            self.kill()

    def kill(self):
        self.process.kill()
        self.process.wait()
        self.was_killed = True

    def wait_for(self, text):
        assert any(text in line for line in self.process.stderr)


# Returns the exit code of a server that has to end without listening.
def failed_start(data="data"):
    ended = subprocess.run(command(data), capture_output=True, text=True, timeout=60)
    assert "listening on" not in ended.stdout
    return ended.returncode


def rows(kind):
    found = []
    for path in sorted(glob.glob(f"data/log/*-{kind}.csv")):
        with open(path, newline="") as file:
            found += csv.DictReader(file)
    return found
