#!/usr/bin/env python3
"""Removes and replaces pipes while they're being recorded."""
from concurrent.futures import ThreadPoolExecutor

from rig import *

# A pipe that has no writer is made again.
recorder = record_new("remade")
send("remade", "hi", packets("hi", [0]))
wait_until(lambda: stored_blocks("remade", "hi"))
os.remove("remade/pipes/hi")
os.mkfifo("remade/pipes/hi")
recorder.wait_for("hi: its pipe was removed or replaced", seconds=2)
send("remade", "hi", packets("hi", range(1, 10)))
recorder.stop()
check_tracks("remade", 10, en=[], hi=range(10))

# It's removed, and its feed then makes a regular file.
recorder = record_new("removed")
send("removed", "hi", packets("hi", [0]))
wait_until(lambda: stored_blocks("removed", "hi"))
time.sleep(0.2)
os.remove("removed/pipes/hi")
send("removed", "hi", packets("hi", range(1, 10)))
recorder.wait_for("hi: stopped: ", seconds=2)
send("removed", "en", packets("en", range(10)))
recorder.stop(code=1)
check_tracks("removed", 10, en=range(10), hi=[0])


def stored(match, name):
    if name == "markers":
        return {int(ball.removeprefix("ball-")) for ball in verdicts(match)}
    return stored_blocks(match, name)


def send_soon(match, name, data):
    """Opens the pipe as a writer that would only wait two seconds for a reader."""
    deadline = time.monotonic() + 2
    while True:
        try:
            pipe = os.open(f"{match}/pipes/{name}", os.O_WRONLY | os.O_NONBLOCK)
            break
        except OSError:
            assert time.monotonic() < deadline, f"{match}: a writer is blocked"
            time.sleep(0.01)
    os.set_blocking(pipe, True)
    os.write(pipe, data)
    os.close(pipe)


def check_replacement(name, writer, make):
    match = f"{name}-{writer}-{make.__name__ if make else 'nothing'}"
    path = f"{match}/pipes/{name}"
    recorder = record_new(match)
    expected, rest = set(), item(name, 1)
    if writer in ["gone", "back", "partway"]:
        send(match, name, item(name, 0))
        expected.add(0)
    old = open(path, "wb", 0) if writer in ["silent", "back", "partway"] else None
    if writer == "partway":
        old.write(rest[:9])
        rest = rest[9:]
    time.sleep(0.3)

    replace_pipe(match, name, make)
    recorder.wait_for(f"{name}: its pipe was removed or replaced", seconds=2)

    # A new pipe is recorded, even beside the old one, and so is the next after that.
    if make == os.mkfifo:
        send_soon(match, name, item(name, 2))
        replace_pipe(match, name, make)
        send_soon(match, name, item(name, 3))
        expected |= {2, 3}

    if old:
        time.sleep(0.6)
        old.write(rest)
        old.close()
        expected.add(1)

    # A file is only read if it was there by the time that a writer hung up.
    stops = make is None or (make == os.mknod and not old)
    if stops:
        recorder.wait_for(f"{name}: stopped: ", seconds=2)
        for _ in range(2):
            replace_pipe(match, name, os.mkfifo)
            send_soon(match, name, item(name, 4))

    send(match, "en", packets("en", range(5)))
    recorder.stop(code=1 if stops else 0)
    assert stored(match, name) == expected and stored(match, "en") == set(range(5)), match


# Whatever takes whichever pipe's place, and whatever its writers have done, the log says so, and no
# writer is blocked. All that's sent is stored, or else the feed stops and record fails.
for name in ["hi", "markers"]:
    for writer in ["never", "gone", "silent", "back", "partway"]:
        with ThreadPoolExecutor() as pool:
            list(pool.map(lambda make: check_replacement(name, writer, make), [None, os.mkfifo, os.mknod]))

# That holds even if the signal comes straight away.
for make in [None, os.mknod]:
    match = f"last-{make is None}"
    recorder = record_new(match)
    time.sleep(0.3)
    replace_pipe(match, "hi", make)
    assert recorder.stop(code=1).endswith("instep: feeds that failed: hi\n")

# A recorder whose feeds are all idle notices that its whole folder has gone.
recorder = record_new("idle")
time.sleep(0.3)
os.rename("idle", "elsewhere")
recorder.wait_for("hi: stopped: idle is no longer the match that was locked", seconds=2)
assert recorder.process.wait(30) == 1

# A feed that's still adding to a file stops within two seconds, and a pipe that's put there is read.
for name in ["hi", "markers"]:
    match = f"{name}-growing"
    run("init", match, "en", "hi")
    os.remove(f"{match}/pipes/{name}")
    with open(f"{match}/pipes/{name}", "wb", 0) as file:
        file.write(item(name, 0))
        recorder = Recorder(match)
        recorder.wait_for(f"{name}: not a pipe, so it's read once", seconds=2)
        wait_until(lambda: stored(match, name))
        file.write(item(name, 1))
    recorder.wait_for(f"{name}: stopped: ", seconds=2)
    os.rename(file.name, f"{match}.rest")
    os.mkfifo(file.name)
    send_soon(match, name, item(name, 2))
    recorder.stop(code=1)

    # This is how README.md says to get the feed back.
    recorder = Recorder(match)
    send(match, name, open(f"{match}.rest", "rb").read())
    recorder.stop()
    assert stored(match, name) == {0, 1}

# So does a feed whose file gives way to a pipe, and that pipe's writer isn't blocked.
run("init", "piped", "en", "hi")
replace_pipe("piped", "hi", os.mknod)
recorder = Recorder("piped")
recorder.wait_for("hi: not a pipe")
replace_pipe("piped", "hi", os.mkfifo)
send_soon("piped", "hi", item("hi", 0))
recorder.wait_for("hi: stopped: ", seconds=2)
recorder.stop(code=1)


def replace_after_hang_up(delay):
    match = f"reopened-{delay}"
    recorder = record_new(match, under=slowed("openat2", "100ms"))
    with open(f"{match}/pipes/hi", "wb", 0) as pipe:
        pipe.write(item("hi", 0))
        wait_until(lambda: stored_blocks(match, "hi"))
    time.sleep(delay / 1000)
    replace_pipe(match, "hi", os.mkfifo)
    send(match, "hi", item("hi", 1))
    recorder.stop()
    check_tracks(match, 2, en=[], hi=[0, 1])


# After a hang-up, the recorder looks at the name and then opens it. A pipe that takes the name
# between the two lets its writer in, and what that sends is stored.
with ThreadPoolExecutor(8) as pool:
    list(pool.map(replace_after_hang_up, range(100, 300, 25)))
