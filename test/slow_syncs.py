#!/usr/bin/env python3
"""Records from writers that come and go, on a disk whose syncs are slow."""
from rig import *

SYNCS = "fsync,fdatasync"

# Each block has a writer of its own.
run("init", "m", "en")
recorder = Recorder("m", slowed(SYNCS, "500ms"))
for number in range(200):
    send("m", "en", packets("en", [number]))
    time.sleep(0.02)
send("m", "markers", b"0.1 720000 960000\n")
recorder.process.terminate()
assert recorder.process.wait(20) == 0
check_tracks("m", 200, en=range(200))
assert verdicts("m") == {"0.1": ["complete"]}
