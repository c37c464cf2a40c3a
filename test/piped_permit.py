#!/usr/bin/env python3
# Gives the server its permit through a pipe, which can only be read once.
import os
import pathlib
import threading

from harness import INSIDE, Server, check, circle, gga, save_permit, stem

save_permit("west", circle(24.5, corner_count=4))
pipe = pathlib.Path("permit.json")
permit = pipe.read_bytes()
pipe.unlink()
os.mkfifo(pipe)
threading.Thread(target=pipe.write_bytes, args=[permit], daemon=True).start()

with Server() as server:
    check(gga(INSIDE) + stem(1), "1,LOGGED")
assert "failed" not in server.printed
