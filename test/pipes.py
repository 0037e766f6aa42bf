#!/usr/bin/env python3
"""Records through real named pipes, whose writers come, go, stall and die."""
from rig import *

recorder = record_new("m", ["en", "hi", "ta"])

# A feed that stalls partway through a packet holds up no other.
with open("m/pipes/hi", "wb", buffering=0) as stalled:
    stalled.write(packets("hi", [0, 1])[:-100])
    send("m", "en", packets("en", range(50)))
    wait_until(lambda: len(stored_blocks("m", "en")) == 50)

# A recorder whose feeds are all idle still keeps other writers out.
for command in ["record", "recover"]:
    second = subprocess.run([PROGRAM, command, "m"], stderr=subprocess.PIPE, text=True, timeout=60)
    assert second.returncode == 1 and "another recorder or recovery" in second.stderr, second

# The header follows the growing file.
assert blocks_of("m", "en") == [sound("en", number) for number in range(50)]

# Its successor is heard, even though it opens the pipe again for each block.
for number in range(3, 200):
    send("m", "hi", packets("hi", [number]))

# What's still in a pipe when the signal comes is recorded too.
with open("m/pipes/en", "wb", buffering=0) as pipe:
    recorder.process.send_signal(signal.SIGSTOP)
    pipe.write(packets("en", range(50, 55)))
    recorder.process.send_signal(signal.SIGTERM)
    log = recorder.stop(signal.SIGCONT)

assert log.endswith("stopped at block 200\n"), log
check_tracks("m", 200, en=range(55), hi=[0, *range(3, 200)], ta=[])

# A pipe that's missing, as after a copy of the folder, is made again.
os.remove("m/pipes/ta")
recorder = Recorder("m")
assert recorder.restart == 200
send("m", "ta", packets("ta", [200]))
assert recorder.stop(signal.SIGINT) == "stopped at block 201\n"
