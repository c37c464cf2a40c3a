#!/usr/bin/env python3
# Starts the server on a journal that has lost half its stems, as in a bad copy of the data folder.
import os
import time
from pathlib import Path

from harness import INSIDE, check, circle, gga, rows, save_permit, start, stem


# Returns what the server printed.
def start_and_stop():
    server = start()
    server.terminate()
    printed = server.communicate(timeout=60)[1]
    assert server.returncode == 0, printed
    return printed


def kept_files():
    return {path.name: path.read_bytes() for path in Path("data/log").glob("*.kept-*")}


save_permit("west", circle(24.5, corner_count=4))
server = start()
try:
    for number in range(100):
        check(gga(INSIDE) + stem(number), f"{number},LOGGED")
    deadline = time.monotonic() + 60
    while len(rows("harvest")) < 100:
        assert time.monotonic() < deadline
        time.sleep(0.1)
finally:
    server.kill()
    server.wait()

harvest, *other_days = Path("data/log").glob("*-harvest.csv")
if other_days:
    Path(os.environ["SKIP_FILE"]).write_text("the stems were sent across midnight")
    raise SystemExit

earlier_bytes, earlier_rows = harvest.read_bytes(), rows("harvest")
journal = Path("data/state.1")
data = journal.read_bytes().rstrip(b"\0")
journal.write_bytes(data[: len(data) // 2])

name = f"{harvest.name}.kept-1"
printed = start_and_stop()
assert kept_files() == {name: earlier_bytes} and name in printed, printed
saved_rows = rows("harvest")
assert 0 < len(saved_rows) < 100 and saved_rows == earlier_rows[: len(saved_rows)]

assert "kept" not in start_and_stop() and kept_files() == {name: earlier_bytes}
