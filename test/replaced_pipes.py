#!/usr/bin/env python3
"""Removes and replaces pipes while they're being recorded."""
from rig import *


def start(match):
    run("init", match, "en", "hi")
    return Recorder(match)


# A pipe that has no writer is made again.
recorder = start("remade")
send("remade", "hi", packets("hi", [0]))
wait_until(lambda: stored_blocks("remade", "hi"))
os.remove("remade/pipes/hi")
os.mkfifo("remade/pipes/hi")
recorder.wait_for("hi: its pipe was removed or replaced", seconds=2)
send("remade", "hi", packets("hi", range(1, 10)))
recorder.stop()
check_tracks("remade", 10, en=[], hi=range(10))

# It's removed, and its feed then makes a regular file.
recorder = start("removed")
send("removed", "hi", packets("hi", [0]))
wait_until(lambda: stored_blocks("removed", "hi"))
time.sleep(0.2)
os.remove("removed/pipes/hi")
send("removed", "hi", packets("hi", range(1, 10)))
recorder.wait_for("hi: stopped: ", seconds=2)
send("removed", "en", packets("en", range(10)))
recorder.stop(code=1)
check_tracks("removed", 10, en=range(10), hi=[0])
