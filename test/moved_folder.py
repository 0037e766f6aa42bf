#!/usr/bin/env python3
"""Gives the name of a running recorder's folder to another match."""
from rig import *


def contents(match):
    paths = [f"{match}/{name}" for name in os.listdir(match)]
    return {path: open(path, "rb").read() if os.path.isfile(path) else None for path in paths}


def end(recorder):
    recorder.process.terminate()
    recorder.process.wait(30)


# The folder is removed, and a stereo match is recorded in its place.
old = record_new("m", ["en"])
shutil.rmtree("m")
run("init", "m", "en", "--channels", "2")
new = Recorder("m")
send("m", "en", b"".join(packet(number, sound("en", number) * 2) for number in range(100)))
send("m", "markers", b"0.1 0 240000\n0.2 240000 480000\n")
new.stop()
before = contents("m")
end(old)
assert contents("m") == before
assert verdicts("m") == {"0.1": ["complete"], "0.2": ["complete"]}

# The folder is moved while a feed has its pipe open, and that feed then hangs up.
old = record_new("today", ["en"])
with open("today/pipes/en", "wb", 0) as pipe:
    pipe.write(packets("en", range(10)))
    wait_until(lambda: 9 in stored_blocks("today", "en"))
    os.rename("today", "day1")
    run("init", "today", "en")
assert old.process.wait(30) == 1
assert "en: stopped: today is no longer the match that was locked\n" in old.process.stderr.read()
new = Recorder("today")
send("today", "en", packets("next", range(20)))
new.stop()
check_tracks("day1", 10, en=range(10))
assert blocks_of("today", "en") == [sound("next", number) for number in range(20)]

# The folder's name is a link, which is pointed at a match that has a recorder of its own.
run("init", "first", "en")
run("init", "second", "en")
os.symlink("first", "link")
old = Recorder("link")
os.symlink("second", "link.new")
os.rename("link.new", "link")
new = Recorder("link")
send("link", "en", packets("en", range(10)))
end(old)
send("link", "en", packets("en", range(10, 30)))
new.stop()
check_tracks("first", 0, en=[])
check_tracks("second", 30, en=range(30))

# A recorder whose feeds are all idle notices that its whole folder has gone.
recorder = record_new("idle")
time.sleep(0.3)
os.rename("idle", "elsewhere")
recorder.wait_for("hi: stopped: idle is no longer the match that was locked", seconds=2)
assert recorder.process.wait(30) == 1

# Links that stay inside the match are still followed.
run("init", "linked", "en")
os.mkdir("linked/disk")
for name in ["en.wav", "markers.txt", "match.json", "pipes/en", "pipes"]:
    target = os.path.abspath(f"linked/disk/{os.path.basename(name)}")
    os.rename(f"linked/{name}", target)
    os.symlink(target, f"linked/{name}")
recorder = Recorder("linked")
send("linked", "en", packets("en", range(10)))
send("linked", "markers", b"0.1 0 48000\n")
recorder.stop()
check_tracks("linked", 10, en=range(10))
assert verdicts("linked") == {"0.1": ["complete"]} and os.path.islink("linked/markers.txt")
