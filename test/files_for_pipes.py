#!/usr/bin/env python3
"""Starts a recorder with a regular file in place of a pipe, and then changes that file."""
from rig import *

# A feed that's still adding to a file stops within two seconds, and a pipe that's put there is read.
for name in ["hi", "markers"]:
    match = f"{name}-growing"
    run("init", match, "en", "hi")
    os.remove(f"{match}/pipes/{name}")
    with open(f"{match}/pipes/{name}", "wb", 0) as file:
        file.write(item(name, 0))
        recorder = Recorder(match)
        recorder.wait_for(f"{name}: not a pipe, so it's read once", seconds=2)
        wait_until(lambda: stored_items(match, name))
        file.write(item(name, 1))
    recorder.wait_for(f"{name}: stopped: ", seconds=2)
    os.rename(file.name, f"{match}.rest")
    os.mkfifo(file.name)
    send_soon(match, name, item(name, 2))
    recorder.stop(code=1)

    # This is how README.md says to get the feed back.
    recorder = Recorder(match)
    send(match, name, open(f"{match}.rest", "rb").read())
    recorder.stop()
    assert stored_items(match, name) == {0, 1}

# So does a feed whose file gives way to a pipe, and that pipe's writer isn't blocked.
run("init", "piped", "en", "hi")
replace_pipe("piped", "hi", os.mknod)
recorder = Recorder("piped")
recorder.wait_for("hi: not a pipe")
replace_pipe("piped", "hi", os.mkfifo)
send_soon("piped", "hi", item("hi", 0))
recorder.wait_for("hi: stopped: ", seconds=2)
recorder.stop(code=1)
