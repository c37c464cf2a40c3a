#!/usr/bin/env python3
# Switches to and from permits that really take seconds to check. The gate's build is slow at that, so
# they have 20,000 corners, unless an argument gives another number.
import contextlib
import shutil
import sys
import time

from harness import ADDRESS, INSIDE, check, clock, frame, machine, rows, save_permit, start, stem

IN_114, IN_115 = "6130.000", "6130.600"
LONG_SIDE = int(sys.argv[1]) // 2 if sys.argv[1:] else 10_000


def stand(south, side_count):
    eastward = [24.495 + 0.01 * i / (side_count - 1) for i in range(side_count)]
    return [(south, east) for east in eastward] + [(south + 0.004, east) for east in eastward[::-1]]


def gga(latitude):
    return frame(f"GNGGA,{clock()},{latitude},N,{INSIDE},E,4")


def exchange(datagram):
    machine.sendto(datagram.encode(), ADDRESS)
    return machine.recv(65536).decode()


@contextlib.contextmanager
def running():
    shutil.rmtree("data", ignore_errors=True)
    server = start()
    try:
        yield
        server.terminate()
        assert server.wait(10) == 0
    finally:
        server.kill()


def from_long_to_short():
    save_permit("Stand 114", stand(61.498, LONG_SIDE))
    with running():
        save_permit("Stand 115", stand(61.508, 2))
        time.sleep(3)
        check(gga(IN_114) + stem(1), "1,REFUSED,outside_permit")


def from_short_to_long():
    save_permit("Stand 114", stand(61.498, 2))
    with running():
        first = gga(IN_114) + stem(1)
        check(first, "1,LOGGED")
        save_permit("Stand 115", stand(61.508, LONG_SIDE))
        time.sleep(2)

        # The question comes last, so if it's told of a check, that held for the whole datagram.
        stems = {}
        for number in range(2, 300):
            position, stems[number] = gga(IN_115), stem(number)
            replies = exchange(position + stems[number] + first + frame("PHRVQ,7"))
            if replies.endswith(frame("PHRVA,7,CLEAR")):
                break
            expected = [f"PHRVR,{number},RETRY", "PHRVR,1,LOGGED", "PHRVA,7,STOP,checking_permit"]
            assert replies == "".join(map(frame, expected)), replies
            time.sleep(1)

        for number, sentence in stems.items():
            check(sentence, f"{number},LOGGED")

    expected = [("1", "Stand 114")] + [(str(number), "Stand 115") for number in stems]
    assert [(row["stem"], row["permit"]) for row in rows("harvest")] == expected
    assert rows("refused") == []


from_long_to_short()
from_short_to_long()
