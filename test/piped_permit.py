#!/usr/bin/env python3
# Gives the server its permit through a pipe, which can only be read once.
import os
import pathlib
import threading

from harness import INSIDE, check, circle, gga, save_permit, start, stem

save_permit("west", circle(24.5, corner_count=4))
pipe = pathlib.Path("permit.json")
permit = pipe.read_bytes()
pipe.unlink()
os.mkfifo(pipe)
threading.Thread(target=pipe.write_bytes, args=[permit], daemon=True).start()

server = start()
try:
    check(gga(INSIDE) + stem(1), "1,LOGGED")
    server.terminate()
    assert "failed" not in server.communicate(timeout=10)[1] and server.returncode == 0
finally:
    server.kill()
