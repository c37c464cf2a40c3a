#!/usr/bin/env python3
# Shows that an hour of positions at 20 a second doesn't slow a reply. It takes 80 seconds, since the
# server takes at most one position for each millisecond. Run it from the project's top:
#
#   stet build && PROGRAM=$PWD/tmp/main PORT=10110 slow/history.py
import os
import pathlib
import statistics
import sys
import tempfile
import time
from datetime import datetime, timedelta, timezone

sys.path.insert(0, str(pathlib.Path(__file__).resolve().parent.parent / "test"))
from harness import INSIDE, OUTSIDE, Server, check, circle, gga, save_permit, stem


def median_reply_seconds(numbers):
    waits = []
    for number in numbers:
        datagram = gga(INSIDE) + stem(number)
        sent_at = time.perf_counter()
        check(datagram, f"{number},LOGGED")
        waits.append(time.perf_counter() - sent_at)
    return statistics.median(waits)


with tempfile.TemporaryDirectory() as folder:
    os.chdir(folder)
    save_permit("west", circle(24.5, corner_count=4))
    with Server():
        before = median_reply_seconds(range(300))

        # Every other position is outside, and each datagram ends with a stem from the first two.
        first = datetime.now(timezone.utc) + timedelta(milliseconds=1)
        for batch in range(740):
            moments = [first + timedelta(milliseconds=100 * batch + i) for i in range(100)]
            time.sleep(max((moments[-1] - datetime.now(timezone.utc)).total_seconds(), 0))
            datagram = "".join(gga(INSIDE if i % 2 else OUTSIDE, at) for i, at in enumerate(moments))
            felled_at = first + timedelta(milliseconds=batch % 2)
            verdict = "LOGGED" if batch % 2 else "REFUSED,outside_permit"
            number = 1000 + batch
            check(datagram + stem(number, felled_at), f"{number},{verdict}")

        after = median_reply_seconds(range(300, 600))
        print(f"a reply took {before * 1000:.2f} ms at first, and {after * 1000:.2f} ms at the end")
        assert after < 2 * before + 0.001
