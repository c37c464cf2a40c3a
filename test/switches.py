#!/usr/bin/env python3
# Switches permits on a real disk. The long ones really take seconds to check. The gate's build is
# slow at that, so they have 20,000 corners, unless an argument gives another number.
import os
import shutil
import sys
import time
from pathlib import Path

from harness import INSIDE, IN_NEXT_STAND, Server, check, frame, gga, rows, save_stand, send, stem

LONG_SIDE = int(sys.argv[1]) // 2 if sys.argv[1:] else 10_000


def from_long_to_short():
    save_stand(114, LONG_SIDE)
    with Server():
        save_stand(115)
        time.sleep(3)
        check(gga(INSIDE) + stem(1), "1,REFUSED,outside_permit")


def from_short_to_long():
    save_stand(114)
    with Server():
        first = gga(INSIDE) + stem(1)
        check(first, "1,LOGGED")
        save_stand(115, LONG_SIDE)
        time.sleep(2)

        # The question comes last, so if it's told of a check, that held for the whole datagram.
        stems = {}
        for number in range(2, 300):
            position, stems[number] = gga(IN_NEXT_STAND), stem(number)
            replies = send(position + stems[number] + first + frame("PHRVQ,7"))
            if replies.endswith(frame("PHRVA,7,CLEAR")):
                break
            expected = [f"PHRVR,{number},RETRY", "PHRVR,1,LOGGED", "PHRVA,7,STOP,checking_permit"]
            assert replies == "".join(map(frame, expected)), replies
            time.sleep(1)

        for number, sentence in stems.items():
            check(sentence, f"{number},LOGGED")

    expected = [("1", "Stand 114")] + [(str(number), "Stand 115") for number in stems]
    assert [(row["stem"], row["permit"]) for row in rows("harvest")] == expected
    assert rows("refused") == []


def with_the_same_size_and_time():
    permit = Path("permit.json")
    save_stand(115)
    next_contents = permit.read_bytes()
    save_stand(114)
    with Server():
        earlier = permit.stat()
        assert earlier.st_size == len(next_contents)
        with permit.open("r+b") as file:
            file.write(next_contents)
        os.utime(permit, ns=(earlier.st_atime_ns, earlier.st_mtime_ns))
        time.sleep(3)
        check(gga(INSIDE) + stem(1), "1,REFUSED,outside_permit")
        check(gga(IN_NEXT_STAND) + stem(2), "2,LOGGED")


for switch in [from_long_to_short, from_short_to_long, with_the_same_size_and_time]:
    switch()
    shutil.rmtree("data")
