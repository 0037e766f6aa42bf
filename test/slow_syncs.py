#!/usr/bin/env python3
"""Records from writers that come and go, on a disk whose syncs are slow."""
from rig import *

SYNCS = "fsync,fdatasync"

# Each block has a writer of its own.
recorder = record_new("m", ["en"], under=slowed(SYNCS, "500ms"))
for number in range(200):
    send("m", "en", packets("en", [number]))
    time.sleep(0.02)
send("m", "markers", b"0.1 720000 960000\n")
recorder.process.terminate()
assert recorder.process.wait(20) == 0
check_tracks("m", 200, en=range(200))
assert verdicts("m") == {"0.1": ["complete"]}

# However a feed is divided among writers, what arrives during one sync shares the next. There are
# more writers than there's time for syncs, and some break off, or send nothing.
slow_files = slowed(SYNCS, "2s", "drawn/en.wav") + ["-P", os.path.abspath("drawn/markers.txt")]
recorder = record_new("drawn", ["en"], under=slow_files)
draw = random.Random(2)
blocks, balls, unfinished = [], [], []
for writer in range(600):
    if draw.random() < 0.5:
        numbers = range(len(blocks), len(blocks) + draw.randrange(3))
        torn = packets("torn", [0])[: draw.choice([0, draw.randrange(BLOCK_BYTES)])]
        send("drawn", "en", packets("en", numbers) + torn)
        blocks += numbers
        continue

    names = [f"{writer}.{ball}" for ball in range(draw.randrange(3))]
    send("drawn", "markers", "".join(f"{name} 0 1\n" for name in names).encode())
    balls += names
    if draw.random() < 0.1:
        unfinished.append(f"cut-{writer} 0 1")
        send("drawn", "markers", unfinished[-1].encode())

        # The next writer's bytes join these unless the recorder has seen the pipe close.
        time.sleep(0.2)

recorder.process.terminate()
assert recorder.process.wait(20) == 0
check_tracks("drawn", len(blocks), en=blocks)
assert list(verdicts("drawn")) == balls
refused = [line.split('"')[1] for line in recorder.process.stderr if line.startswith("markers: refused")]
assert refused == unfinished
