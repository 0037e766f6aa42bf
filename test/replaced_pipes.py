#!/usr/bin/env python3
"""Removes and replaces pipes while they're being recorded."""
from concurrent.futures import ThreadPoolExecutor

from rig import *

# A language's pipe is removed. The next recorder takes what that language missed.
recorder = record_new("m")
send("m", "en", packets("en", range(10)))
remove_pipe("m", "hi", packets("hi", range(10)))
recorder.wait_for("hi: stopped: ")
send("m", "en", packets("en", range(10, 30)))
send("m", "markers", b"0.1 0 48000\n0.2 48000 96000\n")
recorder.stop(code=1)
check_tracks("m", 30, en=range(30), hi=range(10))
assert verdicts("m") == {"0.1": ["complete", "complete"], "0.2": ["complete", "-"]}

recorder = Recorder("m")
send("m", "hi", packets("hi", range(10, 20)))
recorder.stop()
assert verdicts("m")["0.2"] == ["complete", "complete"]

# The markers' pipe is removed.
recorder = record_new("unmarked")
remove_pipe("unmarked", "markers", b"0.1 0 48000\n")
recorder.wait_for("markers: stopped: ")
for language in ["en", "hi"]:
    send("unmarked", language, packets(language, range(10)))
recorder.stop(code=1)
assert verdicts("unmarked") == {"0.1": ["complete", "complete"]}

# A pipe that has no writer is made again.
recorder = record_new("remade")
send("remade", "hi", packets("hi", [0]))
wait_until(lambda: stored_blocks("remade", "hi"))
os.remove("remade/pipes/hi")
os.mkfifo("remade/pipes/hi")
recorder.wait_for("hi: its pipe was removed or replaced", seconds=2)
send("remade", "hi", packets("hi", range(1, 10)))
recorder.stop()
check_tracks("remade", 10, en=[], hi=range(10))

# It's removed, and its feed then makes a regular file.
recorder = record_new("removed")
send("removed", "hi", packets("hi", [0]))
wait_until(lambda: stored_blocks("removed", "hi"))
time.sleep(0.2)
os.remove("removed/pipes/hi")
send("removed", "hi", packets("hi", range(1, 10)))
recorder.wait_for("hi: stopped: ", seconds=2)
send("removed", "en", packets("en", range(10)))
recorder.stop(code=1)
check_tracks("removed", 10, en=range(10), hi=[0])


def check_replacement(name, writer, make):
    match = f"{name}-{writer}-{make.__name__ if make else 'nothing'}"
    path = f"{match}/pipes/{name}"
    recorder = record_new(match)
    expected, rest = set(), item(name, 1)
    if writer in ["gone", "back", "partway"]:
        send(match, name, item(name, 0))
        expected.add(0)
    old = open(path, "wb", 0) if writer in ["silent", "back", "partway"] else None
    if writer == "partway":
        old.write(rest[:9])
        rest = rest[9:]
    time.sleep(0.3)

    replace_pipe(match, name, make)
    recorder.wait_for(f"{name}: its pipe was removed or replaced", seconds=2)

    # A new pipe is recorded, even beside the old one, and so is the next after that.
    if make == os.mkfifo:
        send_soon(match, name, item(name, 2))
        replace_pipe(match, name, make)
        send_soon(match, name, item(name, 3))
        expected |= {2, 3}

    if old:
        time.sleep(0.6)
        old.write(rest)
        old.close()
        expected.add(1)

    # A file is only read if it was there by the time that a writer hung up.
    stops = make is None or (make == os.mknod and not old)
    if stops:
        recorder.wait_for(f"{name}: stopped: ", seconds=2)
        for _ in range(2):
            replace_pipe(match, name, os.mkfifo)
            send_soon(match, name, item(name, 4))

    send(match, "en", packets("en", range(5)))
    recorder.stop(code=1 if stops else 0)
    assert stored_items(match, name) == expected and stored_items(match, "en") == set(range(5)), match


# Whatever takes whichever pipe's place, and whatever its writers have done, the log says so, and no
# writer is blocked. All that's sent is stored, or else the feed stops and record fails.
for name in ["hi", "markers"]:
    for writer in ["never", "gone", "silent", "back", "partway"]:
        with ThreadPoolExecutor() as pool:
            list(pool.map(lambda make: check_replacement(name, writer, make), [None, os.mkfifo, os.mknod]))

# That holds even if the signal comes straight away.
for make in [None, os.mknod]:
    match = f"last-{make is None}"
    recorder = record_new(match)
    time.sleep(0.3)
    replace_pipe(match, "hi", make)
    assert recorder.stop(code=1).endswith("instep: feeds that failed: hi\n")

# A file that takes a pipe's place under a writer is read once, like one that was there first.
recorder = record_new("filed")
remove_pipe("filed", "en", then_make=lambda _: send("filed", "en", packets("en", [0])))
wait_until(lambda: 0 in stored_blocks("filed", "en"))
log = recorder.stop()
assert log == "en: its pipe was removed or replaced\nen: not a pipe, so it's read once\nstopped at block 1\n", log[:200]


def is_idle(process):
    def ticks():
        with open(f"/proc/{process.pid}/stat") as stat:
            return stat.read().split()[13:15]

    before = ticks()
    time.sleep(0.2)
    return ticks() == before


for name in ["hi", "markers"]:
    # If a new pipe or a file takes a pipe's place, the recorder comes to rest and the others go on.
    for make in [os.mkfifo, os.mknod]:
        match = f"{name}-{make.__name__}"
        recorder = record_new(match)
        remove_pipe(match, name, then_make=make)
        assert any(is_idle(recorder.process) for _ in range(25)), match
        send(match, "en", packets("en", [0]))
        read_once = f"{name}: not a pipe, so it's read once\n" if make == os.mknod else ""
        assert recorder.stop() == f"{name}: its pipe was removed or replaced\n{read_once}stopped at block 1\n"

    # A link that leaves the match's folder is a failure.
    recorder = record_new(f"{name}-link")
    remove_pipe(f"{name}-link", name, then_make=link_outside)
    assert f'pipes/{name}": access is denied' in recorder.wait_for(f"{name}: stopped: ")
    recorder.stop(code=1)


def replace_after_hang_up(delay):
    match = f"reopened-{delay}"
    recorder = record_new(match, under=slowed("openat2", "100ms"))
    with open(f"{match}/pipes/hi", "wb", 0) as pipe:
        pipe.write(item("hi", 0))
        wait_until(lambda: stored_blocks(match, "hi"))
    time.sleep(delay / 1000)
    replace_pipe(match, "hi", os.mkfifo)
    send(match, "hi", item("hi", 1))
    recorder.stop()
    check_tracks(match, 2, en=[], hi=[0, 1])


def replace_after_stop(delay):
    match = f"stopped-{delay}"
    recorder = record_new(match, under=slowed("openat2", "100ms"))
    remove_pipe(match, "hi")
    recorder.wait_for("hi: stopped: ")
    time.sleep(delay / 1000)
    replace_pipe(match, "hi", os.mkfifo)
    send(match, "hi", bytes(1 << 20))
    recorder.stop(code=1)


# The recorder looks at a name and then opens it. A pipe that takes the name between the two lets
# its writer in, and what that sends is read. This needs strace, so it comes last.
with ThreadPoolExecutor(8) as pool:
    list(pool.map(replace_after_hang_up, range(100, 300, 25)))
    list(pool.map(replace_after_stop, range(500, 900, 50)))
