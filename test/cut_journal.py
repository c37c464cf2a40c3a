#!/usr/bin/env python3
# Starts the server on a journal that has lost half its stems, as in a bad copy of the data folder.
import os
import time
from pathlib import Path

from harness import INSIDE, Server, check, circle, gga, rows, save_permit, stem


def kept_files():
    return {path.name: path.read_bytes() for path in Path("data/log").glob("*.kept-*")}


save_permit("west", circle(24.5, corner_count=4))
with Server() as server:
    for number in range(100):
        check(gga(INSIDE) + stem(number), f"{number},LOGGED")
    deadline = time.monotonic() + 60
    while len(rows("harvest")) < 100:
        assert time.monotonic() < deadline
        time.sleep(0.1)
    server.kill()

harvest, *other_days = Path("data/log").glob("*-harvest.csv")
if other_days:
    Path(os.environ["SKIP_FILE"]).write_text("the stems were sent across midnight")
    raise SystemExit

earlier_bytes, earlier_rows = harvest.read_bytes(), rows("harvest")
journal = Path("data/state.1")
data = journal.read_bytes().rstrip(b"\0")
journal.write_bytes(data[: len(data) // 2])

name = f"{harvest.name}.kept-1"
with Server() as server:
    pass
assert kept_files() == {name: earlier_bytes} and name in server.printed, server.printed
saved_rows = rows("harvest")
assert 0 < len(saved_rows) < 100 and saved_rows == earlier_rows[: len(saved_rows)]

with Server() as server:
    pass
assert "kept" not in server.printed and kept_files() == {name: earlier_bytes}
