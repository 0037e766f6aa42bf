#!/usr/bin/env python3
"""Takes back a restart point that made the tracks RF64, and records on from the new end."""
from rig import *


def kind_and_size(language):
    with open(f"m/{language}.wav", "rb") as track:
        return track.read(4), os.path.getsize(track.name)


def refusal(end):
    outcome = subprocess.run([PROGRAM, "recover", "m", "--end-at", str(end)], capture_output=True, text=True)
    assert (outcome.returncode, outcome.stdout) == (1, ""), outcome
    return outcome.stderr


recorder = record_new("m")
send("m", "en", packets("en", range(20)))
send("m", "hi", packets("hi", range(10)))
assert refusal(45) == "instep: another recorder or recovery is using m\n"
recorder.stop()

run("recover", "m", "--restart-at", "450000")
assert kind_and_size("en") == kind_and_size("hi") == (b"RF64", 4096 + 450000 * BLOCK_BYTES)

assert run("recover", "m", "--end-at", "45").startswith("restart at block 45 (sample 216000)\n")
assert refusal(19) == "instep: the earliest end is block 20: en has verified sound in block 19\n"
assert kind_and_size("en") == kind_and_size("hi") == (b"RIFF", 4096 + 45 * BLOCK_BYTES)
check_tracks("m", 45, en=range(20), hi=range(10))

recorder = Recorder("m")
assert recorder.restart == 45
send("m", "hi", packets("hi", [45, 46]))
recorder.stop()
check_tracks("m", 47, en=range(20), hi=[*range(10), 45, 46])
