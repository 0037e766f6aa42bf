#!/usr/bin/env python3
"""Records through real named pipes, whose writers come, go, stall and die."""
from rig import *

recorder = record_new("m", ["en", "hi", "ta"])

# A feed that stalls partway through a packet holds up no other.
with open("m/pipes/hi", "wb", buffering=0) as stalled:
    stalled.write(packets("hi", [0, 1])[:-100])
    send("m", "en", packets("en", range(50)))
    wait_until(lambda: len(stored_blocks("m", "en")) == 50)

# A recorder whose feeds are all idle still keeps other writers out.
for command in ["record", "recover"]:
    second = subprocess.run([PROGRAM, command, "m"], stderr=subprocess.PIPE, text=True, timeout=60)
    assert second.returncode == 1 and "another recorder or recovery" in second.stderr, second

# The header follows the growing file.
assert blocks_of("m", "en") == [sound("en", number) for number in range(50)]

# Its successor is heard, even though it opens the pipe again for each block.
for number in range(3, 200):
    send("m", "hi", packets("hi", [number]))

# What's still in a pipe when the signal comes is recorded too.
with open("m/pipes/en", "wb", buffering=0) as pipe:
    recorder.process.send_signal(signal.SIGSTOP)
    pipe.write(packets("en", range(50, 55)))
    recorder.process.send_signal(signal.SIGTERM)
    log = recorder.stop(signal.SIGCONT)

assert log.endswith("stopped at block 200\n"), log
check_tracks("m", 200, en=range(55), hi=[0, *range(3, 200)], ta=[])

# A pipe that's missing, as after a copy of the folder, is made again.
os.remove("m/pipes/ta")
recorder = Recorder("m")
assert recorder.restart == 200
send("m", "ta", packets("ta", [200]))
assert recorder.stop(signal.SIGINT) == "stopped at block 201\n"

# A file that takes a pipe's place during the recording is read once, like one that was there first.
recorder = Recorder("m")
remove_pipe("m", "en", then_make=lambda _: send("m", "en", packets("en", [201])))
wait_until(lambda: 201 in stored_blocks("m", "en"))
log = recorder.stop()
assert log == "en: its pipe was removed or replaced\nen: not a pipe, so it's read once\nstopped at block 202\n", log[:200]


def is_idle(process):
    def ticks():
        with open(f"/proc/{process.pid}/stat") as stat:
            return stat.read().split()[13:15]

    before = ticks()
    time.sleep(0.2)
    return ticks() == before


for name in ["hi", "markers"]:
    # If a new pipe or a file takes a pipe's place, the recorder comes to rest and the others go on.
    for make in [os.mkfifo, os.mknod]:
        match = f"{name}-{make.__name__}"
        recorder = record_new(match)
        remove_pipe(match, name, then_make=make)
        assert any(is_idle(recorder.process) for _ in range(25)), match
        send(match, "en", packets("en", [0]))
        read_once = f"{name}: not a pipe, so it's read once\n" if make == os.mknod else ""
        assert recorder.stop() == f"{name}: its pipe was removed or replaced\n{read_once}stopped at block 1\n"

    # A link that leaves the match's folder is a failure.
    recorder = record_new(f"{name}-link")
    remove_pipe(f"{name}-link", name, then_make=link_outside)
    assert f'pipes/{name}": access is denied' in recorder.wait_for(f"{name}: stopped: ")
    recorder.stop(code=1)
