#!/usr/bin/env python3
# Runs the built server on real sockets and a real disk.
import time

from harness import ADDRESS, INSIDE, OUTSIDE, Server
from harness import check, circle, failed_start, gga, machine, rows, save_permit, stem


# This is the slowest shape to check, since all of its teeth span the same latitudes.
def comb(corner_count):
    return [(11 + i % 2, 24 + i / 100_000) for i in range(corner_count)] + [(10, 26), (10, 23)]


save_permit("west", circle(24.5, corner_count=4))
with Server() as server:
    inside, logged, outside, refused = gga(INSIDE), stem(1), gga(OUTSIDE), stem(2)
    check(inside + logged, "1,LOGGED")
    check(outside + refused, "2,REFUSED,outside_permit")
    assert failed_start() == 3
    server.kill()

with Server() as server:
    check(gga(INSIDE) + logged + refused, "1,LOGGED", "2,REFUSED,outside_permit")

    # This permit is near the limit of 4 MiB.
    save_permit("east", circle(25.5, corner_count=74_000))
    server.wait_for("active permit is east")

    # Empty, binary and oversized datagrams get no reply. The last one is as large as is allowed.
    for junk in [b"", bytes(range(256)), stem(3).ljust(8193, "\n").encode()]:
        machine.sendto(junk, ADDRESS)
    numbers = range(100, 390)
    full = gga(OUTSIDE) + "".join(stem(number) for number in numbers)
    check(full.ljust(8192, "\n"), *(f"{number},LOGGED" for number in numbers))

    # While a permit is being checked, a new stem is told to wait, and a shutdown isn't held up.
    save_permit("comb", comb(corner_count=90_000))
    time.sleep(3)
    machine.settimeout(10)
    check(gga(INSIDE) + stem(4), "4,RETRY")

expected = [(str(number), "east") for number in numbers] + [("1", "west")]
assert [(row["stem"], row["permit"]) for row in rows("harvest")] == expected
expected = [("2", "west", "outside_permit")]
assert [(row["stem"], row["permit"], row["reason"]) for row in rows("refused")] == expected
