#!/usr/bin/env python3
# Times the built server's replies with 50,000 corners, in each form that a permit can give them.
import statistics
import time

from harness import INSIDE, Server
from harness import check, circle, frame, gga, named, save_members, save_permit, stem

CORNERS = 50_000
SQUARE = named(circle(24.5, corner_count=4))


def zone(name, **shape):
    return {"name": str(name), "margin_metres": 9, **shape}


def triangle(number):
    east = 20 + number / 10_000
    return named([(61.4, east), (61.4, east + 0.001), (61.6, east)])


# The machine is in the last block and in no zone, so every corner has to be looked at.
def permits():
    yield "block", {"blocks": [{"name": "a", "boundary": named(circle(24.5, CORNERS))}]}

    blocks = [{"name": str(i), "boundary": triangle(i)} for i in range(CORNERS // 3)]
    yield "blocks", {"blocks": blocks + [{"name": "last", "boundary": SQUARE}]}

    for name, zones in {
        "line": [zone("a", line=named(circle(24.5, CORNERS)))],
        "boundary": [zone("a", boundary=named(circle(25.5, CORNERS)))],
        "boundaries": [zone(i, boundary=triangle(i)) for i in range(CORNERS // 3)],
        "points": [zone(i, point=named([(61.4, 24 + i % 100 / 100)])[0]) for i in range(CORNERS)],
    }.items():
        yield name, {"boundary": SQUARE, "no_cut_zones": zones}


def seconds_for(datagram, *replies, **options):
    sent_at = time.perf_counter()
    check(datagram, *replies, **options)
    return time.perf_counter() - sent_at


save_permit("small", circle(24.5, corner_count=4))
with Server() as server:
    for round_number, (name, members) in enumerate(permits()):
        save_members(name, separators=(",", ":"), **members)
        server.wait_for(f"active permit is {name}")

        numbers = range(100 * round_number, 100 * round_number + 21)
        stems = [seconds_for(gga(INSIDE) + stem(number), f"{number},LOGGED") for number in numbers]
        question = frame("PHRVQ,7")
        questions = [seconds_for(question, "7,CLEAR", address="PHRVA") for _ in numbers]

        # A datagram can't hold more questions than this.
        count = 8192 // 12
        full = seconds_for(question.replace("\r", "") * count, *["7,CLEAR"] * count, address="PHRVA")

        waits = statistics.median(stems), statistics.median(questions), full / count
        print(name, "in ms: a stem %.2f, a question %.2f, one of many %.2f" % tuple(1000 * w for w in waits))

        # A stem's reply also waits for the disk, whose speed isn't ours.
        assert min(stems) < 0.020 and statistics.median(questions) < 0.020
