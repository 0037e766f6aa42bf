#!/usr/bin/env python3
"""Records while each write to one feed's file takes seconds."""
from concurrent.futures import ThreadPoolExecutor

from rig import *

FEEDS = ["en", "hi", "markers"]


def record_with_slow(file, slow_feed):
    match = f"slow-{file}"
    recorder = record_new(match, under=slowed("pwrite64", "5s", f"{match}/{file}"))
    pipes = {name: open(f"{match}/pipes/{name}", "wb", 0) for name in FEEDS}
    pipes[slow_feed].write(item(slow_feed, 0))
    time.sleep(0.5)

    # This is far more than a pipe holds, in many small writes.
    start = time.monotonic()
    for number in range(1, 500):
        for name in FEEDS:
            pipes[name].write(item(name, number if name != slow_feed else 0))
    wait_until(lambda: 499 in stored_blocks(match, "en"))
    wait_until(lambda: slow_feed == "markers" or "ball-499" in open(f"{match}/markers.txt").read())
    assert time.monotonic() - start < 3, file

    recorder.stop()
    check_tracks(match, 500, en=range(1, 500), hi=[0] if slow_feed == "hi" else range(1, 500))


with ThreadPoolExecutor() as pool:
    list(pool.map(record_with_slow, ["hi.wav", "hi.ledger", "markers.txt"], ["hi", "hi", "markers"]))
