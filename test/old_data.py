#!/usr/bin/env python3
# Opens data folders that earlier versions of the server wrote.
import pathlib
import shutil

from harness import INSIDE, IN_NEXT_STAND, Server
from harness import check, circle, frame, gga, rows, save_permit, save_stand, stem

FELLED = ["felled_position_at", "felled_latitude", "felled_longitude", "felled_quality"]


def repeat(row):
    return frame(f"PHRVS,{row['stem']},{row['felled_at'][11:23].replace(':', '')}")


def check_repeats(old_rows):
    for row in old_rows:
        verdict = f"REFUSED,{row['reason']}" if "reason" in row else "LOGGED"
        check(gga(INSIDE) + repeat(row), f"{row['stem']},{verdict}")


def check_folder(archive, new_columns):
    shutil.unpack_archive(pathlib.Path(__file__).with_name(archive))
    old_harvest, old_refused = rows("harvest"), rows("refused")
    assert [row["stem"] for row in old_harvest + old_refused] == ["2", "1", "3", "4"]

    with Server():
        check_repeats(old_harvest + old_refused)
        check(gga(INSIDE) + stem(5), "5,LOGGED")

    empty = dict.fromkeys(new_columns, "")
    first, new = sorted(rows("harvest"), key=lambda row: row["stem"])
    assert [first] == [row | empty for row in old_harvest]
    assert rows("refused") == [row | empty | {"zone": ""} for row in old_refused]
    assert [new[name] for name in FELLED] == [new["position_at"], "61.500000000", "24.500000000", "4"]
    assert not list(pathlib.Path("data/log").glob("*.kept-*"))
    shutil.rmtree("data")


# This folder is from when all permits shared their stem numbers.
def check_shared_numbers():
    shutil.unpack_archive(pathlib.Path(__file__).with_name("before_own_numbers.tar.gz"))
    old_rows = rows("harvest") + rows("refused")
    assert [(row["permit"], row["stem"], row.get("reason")) for row in old_rows] == [
        ("Stand 114", "1", None),
        ("Stand 115", "2", None),
        ("Stand 115", "1", "number_in_use"),
    ]
    shutil.rmtree("data/log")  # So the rows below come from the saved verdicts.

    save_stand(114)
    with Server() as server:
        check_repeats(old_rows)
        check(gga(INSIDE) + stem(1), "1,REFUSED,number_in_use")
        check(gga(INSIDE) + stem(2), "2,LOGGED")

        save_stand(115)
        server.wait_for('active permit is "Stand 115"')
        for number in [1, 2]:
            check(gga(IN_NEXT_STAND) + stem(number), f"{number},REFUSED,number_in_use")

    all_rows = rows("harvest") + rows("refused")
    assert len(all_rows) == 7 and all(row in all_rows for row in old_rows)


save_permit("west", circle(24.5, corner_count=4))
check_folder("before_felling_positions.tar.gz", FELLED + ["block"])
check_folder("before_blocks.tar.gz", ["block"])
check_shared_numbers()
