#!/usr/bin/env python3
"""Exports reels beside a live recorder, from a track that keeps changing, and past 4 GiB."""
import re

from rig import *


def export(*arguments, **options):
    return subprocess.run([PROGRAM, "export", *arguments], capture_output=True, text=True, **options)


def check_reels(out, sheet, clips, languages):
    """Checks that each sample is its own sound or a declared zero. Returns whether any is a zero."""
    assert open(f"{out}/cues.txt").read() == sheet
    names = ["cues.txt"]
    for language in languages:
        match = b"".join(sound(language, at) for at in range(clips[-1][1] // BLOCK_SAMPLES + 1))
        expected = bytearray(b"".join(match[2 * start : 2 * end] for start, end in clips))
        gaps = re.findall(rf"^{language}: silence from (\d+) to (\d+)$", sheet, re.MULTILINE)
        for start, end in gaps:
            expected[2 * int(start) : 2 * int(end)] = bytes(2 * (int(end) - int(start)))
        stem = f"{language}.incomplete" if gaps else language
        assert b"".join(blocks_of(out, stem)) == expected, (out, language)
        names.append(f"{stem}.wav")
    assert sorted(os.listdir(out)) == sorted(names)
    shutil.rmtree(out)
    return "silence from" in sheet


def feed(language, numbers):
    with open(f"m/pipes/{language}", "wb", buffering=0) as pipe:
        for number in numbers:
            pipe.write(packets(language, [number]))
            time.sleep(0.005)


def damage_and_mend_forever():
    track = os.open("m/hi.wav", os.O_WRONLY)
    while True:
        for number in range(0, 300, 7):
            for samples in [b"?" * 100, sound("hi", number)[:100]]:
                os.pwrite(track, samples, 4096 + number * BLOCK_BYTES)


# Hindi's blocks come in any order, so its ledger changes in place.
CLIPS = [(7, 500_001), (600_003, 1_439_999)]
recorder = record_new("m")
send("m", "markers", b"0.1 7 500001\n0.2 600003 1000000\n0.3 900000 1439999\n")
wait_until(lambda: open("m/markers.txt").read().count("\n") == 3)
assert check_reels("out", run("export", "m", "out", "0.1..0.3"), CLIPS, ["en", "hi"])
feeds = [
    in_background(feed, "en", range(300)),
    in_background(feed, "hi", random.Random(1).sample(range(300), 300)),
]
while any(process.is_alive() for process in feeds):
    check_reels("out", run("export", "m", "out", "0.1..0.3"), CLIPS, ["en", "hi"])
recorder.stop()
assert not check_reels("out", run("export", "m", "out", "0.1..0.3"), CLIPS, ["en", "hi"])

# A write that fails leaves no file, and so does a sheet that can't be printed.
failed = export("m", "out", "0.1", preexec_fn=lambda: limit_files(os.getpid(), 50_000))
assert (failed.returncode, failed.stdout, os.listdir("out")) == (1, "", []), failed
with open("/dev/full", "w") as full:
    failed = subprocess.run([PROGRAM, "export", "m", "out", "0.1"], stdout=full, stderr=subprocess.PIPE)
assert (failed.returncode, os.listdir("out")) == (1, []), failed

vandal = in_background(damage_and_mend_forever)
for _ in range(20):
    check_reels("out", run("export", "m", "out", "0.1..0.3"), CLIPS, ["en", "hi"])
vandal.kill()

# The last block of a week, which is otherwise silence.
BLOCKS = 168 * 3600 * 10
END = BLOCKS * BLOCK_SAMPLES
LONG = 2**31 + 5
recorder = record_new("week", ["en"])
balls = f"whole 0 {END}\nlong {END - LONG} {END}\nlast {END - BLOCK_SAMPLES} {END}\n"
send("week", "markers", balls.encode())
send("week", "en", packets("en", [BLOCKS - 1]))
recorder.stop()

# The time on the processor is steadier than the clock's, on a machine that's busy.
before = os.times()
run("export", "week", "last", "last")
after = os.times()
assert after.children_user + after.children_system < before.children_user + before.children_system + 1
assert blocks_of("last", "en") == [sound("en", BLOCKS - 1)]

# No disk here has 580 TB, whether or not OUT and the folders above it exist.
os.mkdir("empty")
for out in ["new", "new/day/1", os.path.abspath("new"), "empty", "empty/new"]:
    failed = export("week", out, *["whole"] * 10_000)
    assert (failed.returncode, failed.stdout) == (1, "") and "no room" in failed.stderr, failed.stderr
    assert not os.path.exists("new") and os.listdir("empty") == []

if shutil.disk_usage(".").free < 2 * LONG + 2**20:
    skip("the disk has no room for a reel of over 4 GiB")

assert f"en: silence from 0 to {LONG - BLOCK_SAMPLES}\n" in run("export", "week", "long", "long")
with open("long/en.incomplete.wav", "rb") as reel:
    header = struct.unpack("<4s4x4s4s4xQQQ", reel.read(44))
    assert header == (b"RF64", b"WAVE", b"ds64", 4088 + 2 * LONG, 2 * LONG, LONG), header
    reel.seek(4096 + 2 * LONG - 2 * BLOCK_BYTES)
    assert reel.read() == SILENCE + sound("en", BLOCKS - 1)
