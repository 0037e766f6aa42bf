#!/usr/bin/env python3
"""Records while nobody reads the recorder's standard error."""
from rig import *


def start(match, log):
    process = subprocess.Popen([PROGRAM, "record", match], stderr=log)
    atexit.register(process.kill)
    os.close(log)
    return process


def stop(process):
    process.terminate()
    return process.wait(30)


run("init", "m", "en", "hi")
_, log = os.pipe()
recorder = start("m", log)
send("m", "markers", b"bad\n" * 3000 + b"0.1 0 480000\n")
wait_until(lambda: verdicts("m"))
send("m", "en", packets("en", range(100)))
wait_until(lambda: verdicts("m") == {"0.1": ["complete", "-"]})
assert stop(recorder) == 0
check_tracks("m", 100, en=range(100), hi=[])
