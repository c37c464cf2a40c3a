#!/usr/bin/env python3
# Starts the server on a journal that has lost half its stems, as in a bad copy of the data folder.
import os
import shutil
import time
from pathlib import Path

from harness import INSIDE, Server, check, failed_start, gga, rows, save_stand, stem


def log_files(pattern):
    return {path.name: path.read_bytes() for path in Path("data/log").glob(pattern)}


def log_100_stems():
    for number in range(100):
        check(gga(INSIDE) + stem(number), f"{number},LOGGED")
    deadline = time.monotonic() + 60
    while len(rows("harvest")) < 100:
        assert time.monotonic() < deadline
        time.sleep(0.1)


def cut_journal():
    journal = Path("data/state.1")
    data = journal.read_bytes().rstrip(b"\0")
    journal.write_bytes(data[: len(data) // 2])


def printed_by_a_start():
    with Server() as server:
        pass
    return server.printed


def after_a_clean_stop():
    with Server():
        log_100_stems()
        assert failed_start(data="other") == 1  # The port is in use.

    earlier = log_files("*")
    cut_journal()
    assert failed_start() == 4 and log_files("*") == earlier


# The store can't tell that its journal was longer, so only the harvest file shows the loss.
def after_a_kill():
    with Server() as server:
        log_100_stems()
        server.kill()

    harvest, *other_days = Path("data/log").glob("*-harvest.csv")
    if other_days:
        Path(os.environ["SKIP_FILE"]).write_text("the stems were sent across midnight")
        return

    name = f"{harvest.name}.kept-1"
    kept, earlier_rows = {name: harvest.read_bytes()}, rows("harvest")
    cut_journal()
    assert name in printed_by_a_start() and log_files("*.kept-*") == kept
    saved_rows = rows("harvest")
    assert 0 < len(saved_rows) < 100 and saved_rows == earlier_rows[: len(saved_rows)]

    assert "kept" not in printed_by_a_start() and log_files("*.kept-*") == kept


save_stand(114)
after_a_clean_stop()
shutil.rmtree("data")
after_a_kill()
