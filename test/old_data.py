#!/usr/bin/env python3
# Opens data folders that earlier versions of the server wrote.
import pathlib
import shutil

from harness import INSIDE, check, circle, frame, gga, rows, save_permit, start, stem

FELLED = ["felled_position_at", "felled_latitude", "felled_longitude", "felled_quality"]


def check_folder(archive, new_columns):
    shutil.unpack_archive(pathlib.Path(__file__).with_name(archive))
    old_harvest, old_refused = rows("harvest"), rows("refused")
    assert [row["stem"] for row in old_harvest + old_refused] == ["2", "1", "3", "4"]

    server = start()
    try:
        for row in old_harvest + old_refused:
            repeat = frame(f"PHRVS,{row['stem']},{row['felled_at'][11:23].replace(':', '')}")
            verdict = f"REFUSED,{row['reason']}" if "reason" in row else "LOGGED"
            check(gga(INSIDE) + repeat, f"{row['stem']},{verdict}")

        check(gga(INSIDE) + stem(5), "5,LOGGED")
        server.terminate()
        assert server.wait(10) == 0
    finally:
        server.kill()

    empty = dict.fromkeys(new_columns, "")
    first, new = sorted(rows("harvest"), key=lambda row: row["stem"])
    assert [first] == [row | empty for row in old_harvest]
    assert rows("refused") == [row | empty | {"zone": ""} for row in old_refused]
    assert [new[name] for name in FELLED] == [new["position_at"], "61.500000000", "24.500000000", "4"]
    shutil.rmtree("data")


save_permit("west", circle(24.5, corner_count=4))
check_folder("before_felling_positions.tar.gz", FELLED + ["block"])
check_folder("before_blocks.tar.gz", ["block"])
