#!/usr/bin/env python3
"""Records while nobody reads the recorder's standard error."""
import contextlib
import pty
import socket
import termios

from rig import *


def record_to_log(match, log):
    process = subprocess.Popen([PROGRAM, "record", match], stderr=log)
    atexit.register(process.kill)
    os.close(log)
    return process


def stop(process):
    process.terminate()
    return process.wait(30)


run("init", "m", "en", "hi")
_, log = os.pipe()
recorder = record_to_log("m", log)
send("m", "markers", b"bad\n" * 3000 + b"0.1 0 480000\n")
wait_until(lambda: verdicts("m"))
send("m", "en", packets("en", range(100)))
wait_until(lambda: verdicts("m") == {"0.1": ["complete", "-"]})
assert stop(recorder) == 0
check_tracks("m", 100, en=range(100), hi=[])


def fill(log):
    os.set_blocking(log, False)
    with contextlib.suppress(BlockingIOError):
        while True:
            os.write(log, b"\n" * 4096)
    os.set_blocking(log, True)
    return log


def full_pipe():
    return fill(os.pipe()[1])


def full_socket():
    _, log = [end.detach() for end in socket.socketpair()]
    return fill(log)


def paused_terminal():
    _, log = pty.openpty()
    termios.tcflow(log, termios.TCOOFF)
    return log


def closed_pipe():
    reader, log = os.pipe()
    os.close(reader)
    return log


def record_with_everything_to_say(make_log, ending):
    match = f"{make_log.__name__}-{ending}"
    run("init", match, "en", "hi")
    for name in ["en.wav", "markers.txt"]:
        with open(f"{match}/{name}", "ab") as file:
            file.write(b"torn")

    recorder = record_to_log(match, make_log())
    remove_pipe(match, "hi", packets("hi", [0]))
    send(match, "markers", b"bad\nlate 0 999999999999\n0.1 0 4800\n")
    send(match, "en", b"noise" + packets("en", [0, 1 << 40, *range(20)]) + b"BLOK")
    wait_until(lambda: 19 in stored_blocks(match, "en"))
    wait_until(lambda: verdicts(match) == {"0.1": ["complete", "complete"]})

    if ending == "all-stopped":
        limit_files(recorder.pid, 1_000_000)
        send(match, "en", packets("en", [500]))
        assert recorder.wait(30) == 1
    elif ending == "signal":
        assert stop(recorder) == 1
    else:
        os.remove(f"{match}/hi.ledger")
        assert stop(recorder) == 1
        return
    check_tracks(match, 20, en=range(20), hi=[0])


# Whatever is said, from the opening repair to the last failure, no kind of stuck log holds it up.
for make_log in [full_pipe, full_socket, paused_terminal, closed_pipe]:
    record_with_everything_to_say(make_log, "signal")
for ending in ["all-stopped", "failed-repair"]:
    record_with_everything_to_say(full_pipe, ending)

FLOOD = 100_000


def flood(match, log):
    run("init", match, "en", "hi")
    recorder = record_to_log(match, log)
    remove_pipe(match, "markers", b"bad\nlate 0 999999999999\n" * (FLOOD // 2) + b"0.1 0 1\n")
    wait_until(lambda: verdicts(match))
    return recorder


def count_dropped(log):
    """Checks that each line is shown or counted, and that the news of the stopped feed is shown."""
    counts = [int(line.split()[2]) for line in log.splitlines() if line.startswith("log: dropped ")]
    assert len(counts) <= 1 and log.count("markers: refused ") + sum(counts) == FLOOD, counts
    assert log.count("\nmarkers: stopped: ") == 1 and "feeds that failed: markers\n" in log
    assert log.count("\nmarkers: its pipe was removed or replaced\n") == 1
    return sum(counts)


# A log that's read again says how much it dropped, and then carries on.
reader, log = os.pipe()
recorder = flood("resumed", log)
with open(reader) as lines:
    seen = [next(lines)]
    while not seen[-1].startswith("log: dropped "):
        seen.append(next(lines))
    send("resumed", "en", packets("en", [0, 0]))
    assert stop(recorder) == 1
    rest = lines.read()
assert count_dropped("".join(seen) + rest) > 0 and "already recorded" in rest

# So does one that's too slow to catch up before the recorder exits.
reader, log = os.pipe()
recorder = flood("slow", log)
recorder.terminate()
seen = b""
while piece := os.read(reader, 4096):
    seen += piece
    time.sleep(0.05)
assert recorder.wait() == 1 and count_dropped(seen.decode()) > 0

# A log that keeps up loses nothing.
assert stop(flood("file", os.open("log.txt", os.O_WRONLY | os.O_CREAT))) == 1
assert count_dropped(open("log.txt").read()) == 0
