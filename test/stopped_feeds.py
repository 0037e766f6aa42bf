#!/usr/bin/env python3
"""Makes one feed fail, and checks that the others are still recorded."""
from rig import *

# When one track can't be written, its language stops, and the recorder fails once it's told to end.
recorder = record_new("full")
send("full", "hi", packets("hi", [0]))
limit_files(recorder.process.pid, 50_000)
send("full", "en", packets("en", [100]))
assert "en.wav" in recorder.wait_for("en: stopped: ")
recorder.stop(code=1)
run("recover", "full")
check_tracks("full", 1, en=[], hi=[0])

# A track can't grow, and one program writes to both pipes.
for match in ["signaled", "all-stopped"]:
    recorder = record_new(match)
    limit_files(recorder.process.pid, 1_000_000)
    with open(f"{match}/pipes/hi", "wb", 0) as hi, open(f"{match}/pipes/en", "wb", 0) as en:
        hi.write(packets("hi", range(10)))
        en.write(packets("en", range(10)))
        wait_until(lambda: 9 in stored_blocks(match, "hi") & stored_blocks(match, "en"))
        hi.write(packets("hi", [500]))
        assert "hi.wav" in recorder.wait_for("hi: stopped: ")
        for number in range(10, 100):
            hi.write(packets("hi", [number]))
            en.write(packets("en", [number]))

        if match == "signaled":
            recorder.stop(code=1)
        else:
            en.write(packets("en", [500]))
            assert recorder.process.wait(60) == 1

    check_tracks(match, 100, en=range(100), hi=range(10))


def put_link(match, name):
    remove_pipe(match, name, then_make=link_outside)


def put_folder(match, name):
    remove_pipe(match, name, then_make=os.mkdir)


def overfill(match, name):
    long_markers = "".join(f"{ball:04000} 0 1\n" for ball in range(300)).encode()
    send(match, name, long_markers if name == "markers" else packets(name, [500]))


# However any feed fails, a program that writes to every pipe loses nothing in the other feeds.
FEEDS = ["en", "hi", "markers"]
for broken in FEEDS:
    for harm in [remove_pipe, put_link, put_folder, overfill]:
        match = f"{broken}-{harm.__name__}"
        recorder = record_new(match)
        limit_files(recorder.process.pid, 1_000_000)
        harm(match, broken)
        recorder.wait_for(f"{broken}: stopped: ")

        if harm != overfill:
            # The operator puts the pipe back, which doesn't start its feed again.
            path = f"{match}/pipes/{broken}"
            if os.path.lexists(path):
                os.rename(path, f"{path}.bad")
            os.mkfifo(path)

        # This is more than the pipe and the recorder's queue can hold.
        send(match, broken, bytes(20 << 20))
        for number in range(10):
            for name in FEEDS:
                send(match, name, item(name, number))

        log = recorder.stop(code=1)
        assert ": stopped: " not in log, log
        assert log.endswith(f"stopped at block 10\ninstep: feeds that failed: {broken}\n"), log
        heard = {name: [] if name == broken else range(10) for name in FEEDS}
        check_tracks(match, 10, en=heard["en"], hi=heard["hi"])
        assert {ball: row for ball, row in verdicts(match).items() if "ball" in ball} == {
            f"ball-{number}": ["-" if name == broken else "complete" for name in ["en", "hi"]]
            for number in heard["markers"]
        }
