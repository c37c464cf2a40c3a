#!/usr/bin/env python3
# Opens a data folder that the server wrote before it saved felling positions.
import pathlib
import shutil

from harness import INSIDE, check, circle, frame, gga, rows, save_permit, start, stem

FELLED = ["felled_position_at", "felled_latitude", "felled_longitude", "felled_quality"]

shutil.unpack_archive(pathlib.Path(__file__).with_name("old_data.tar.gz"))
old_harvest, old_refused = rows("harvest"), rows("refused")
assert [row["stem"] for row in old_harvest + old_refused] == ["2", "1", "3", "4"]

save_permit("west", circle(24.5, corner_count=4))
server = start()
try:
    for row in old_harvest + old_refused:
        repeat = frame(f"PHRVS,{row['stem']},{row['felled_at'][11:23].replace(':', '')}")
        verdict = f"REFUSED,{row['reason']}" if "reason" in row else "LOGGED"
        check(gga(INSIDE) + repeat, f"{row['stem']},{verdict}")

    check(gga(INSIDE) + stem(5), "5,LOGGED")
    server.terminate()
    assert server.wait(10) == 0
finally:
    server.kill()

empty = dict.fromkeys(FELLED, "")
first, new = sorted(rows("harvest"), key=lambda row: row["stem"])
assert [first] + rows("refused") == [row | empty for row in old_harvest + old_refused]
assert [new[name] for name in FELLED] == [new["position_at"], "61.500000000", "24.500000000", "4"]
