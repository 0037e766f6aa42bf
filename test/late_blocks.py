#!/usr/bin/env python3
"""Lists the clips on a match's fifth day, while a feed sends again what the first day lost."""
import itertools

from rig import *

FIFTH_DAY = 4 * 24 * 3600 * 10

recorder = record_new("m", ["en"])
send("m", "markers", f"0.1 0 {BLOCK_SAMPLES}\nall 0 {FIFTH_DAY * BLOCK_SAMPLES}\n".encode())
send("m", "en", packets("en", [0, FIFTH_DAY]))
wait_until(lambda: os.path.getsize("m/en.ledger") > FIFTH_DAY * 16)
wait_until(lambda: open("m/markers.txt").read().count("\n") == 2)

enough = threading.Event()


def send_late_blocks():
    with open("m/pipes/en", "wb", buffering=0) as pipe:
        for number in itertools.count(1):
            pipe.write(packets("en", [number]))
            if enough.wait(0.001):
                return


feed = threading.Thread(target=send_late_blocks, daemon=True)
feed.start()
for _ in range(8):
    rows = list(verdicts("m").items())
    assert rows == [("0.1", ["complete"]), ("all", ["-"])], rows

enough.set()
feed.join()
recorder.stop()
