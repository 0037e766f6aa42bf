#!/usr/bin/env python3
"""Records the last block of a week-long match. The track is 58 GB, and nearly all of it a hole."""
from rig import *

BLOCKS = 168 * 3600 * 10
END = BLOCKS * BLOCK_SAMPLES

recorder = record_new("m", ["en"])
send("m", "markers", f"last {END - 1} {END}\nwhole 0 {END}\nlate 0 {END + 1}\n".encode())
send("m", "en", packets("en", [BLOCKS - 1, BLOCKS]))
log = recorder.stop()
assert f"refused block {BLOCKS}:" in log and "refused ball late:" in log, log

with open("m/en.wav", "rb") as track:
    header = struct.unpack("<4s4x4s4s4xQQQ", track.read(44))
    size = BLOCKS * BLOCK_BYTES
    assert header == (b"RF64", b"WAVE", b"ds64", 4088 + size, size, END), header
    track.seek(4096 + size - BLOCK_BYTES)
    assert track.read() == sound("en", BLOCKS - 1)

rows = list(verdicts("m").items())
assert rows == [("whole", ["-"]), ("last", ["complete"])], rows
