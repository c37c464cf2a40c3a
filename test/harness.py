# What the scripts share. The test runner sets PROGRAM and PORT.
import csv
import functools
import glob
import json
import math
import operator
import os
import socket
import subprocess
import time
from datetime import datetime, timezone

ADDRESS = ("127.0.0.1", int(os.environ["PORT"]))
COMMAND = [os.environ["PROGRAM"], "--listen", "%s:%d" % ADDRESS]
COMMAND += ["--permit", "permit.json", "--data", "data"]
INSIDE, OUTSIDE = "02430.000", "02530.000"

machine = socket.socket(socket.AF_INET, socket.SOCK_DGRAM)
machine.settimeout(60)


def frame(body):
    return f"${body}*{functools.reduce(operator.xor, body.encode()):02X}\r\n"


def clock():
    time.sleep(0.002)  # Two different positions mustn't have the same time.
    return datetime.now(timezone.utc).strftime("%H%M%S.%f")[:-3]


def gga(longitude):
    return frame(f"GNGGA,{clock()},6130.000,N,{longitude},E,4,12,0.8,120.5,M,19.1,M,,")


def stem(number):
    return frame(f"PHRVS,{number},{clock()}")


def check(datagram, *replies, address="PHRVR"):
    machine.sendto(datagram.encode(), ADDRESS)
    reply = machine.recv(65536).decode()
    assert reply == "".join(frame(f"{address},{fields}") for fields in replies), reply


def circle(longitude, corner_count):
    angles = [2 * math.pi * i / corner_count for i in range(corner_count)]
    return [(61.5 + 0.4 * math.sin(angle), longitude + 0.4 * math.cos(angle)) for angle in angles]


def named(corners):
    return [{"latitude": round(north, 9), "longitude": round(east, 9)} for north, east in corners]


def save_permit(name, corners):
    save_members(name, boundary=named(corners))


def save_members(name, separators=None, **members):
    # The age is generous, so that a slow machine doesn't change a verdict.
    permit = {"name": name, "accepted_qualities": [4], "max_age_seconds": 600, **members}
    with open("permit.new", "w") as file:
        json.dump(permit, file, separators=separators)
    os.replace("permit.new", "permit.json")


def start():
    server = subprocess.Popen(COMMAND, stdout=subprocess.PIPE, stderr=subprocess.PIPE, text=True)
    assert server.stdout.readline().startswith("listening on"), server.stderr.read()
    time.sleep(0.1)  # A position has to be newer than the start.
    return server


def rows(kind):
    found = []
    for path in sorted(glob.glob(f"data/log/*-{kind}.csv")):
        with open(path, newline="") as file:
            found += csv.DictReader(file)
    return found
