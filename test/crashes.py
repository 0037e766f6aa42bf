#!/usr/bin/env python3
"""Kills the recorder while six feeds and a scorer write to it, and has a file refuse to grow."""
import multiprocessing
import resource
import signal

from rig import *

LANGUAGES = ["en", "hi", "ta", "te", "kn", "bn"]
BLOCKS_IN_A_SPELL = 400


def feed(language, numbers, pause):
    try:
        with open(f"m/pipes/{language}", "wb", buffering=0) as pipe:
            for number in numbers:
                pipe.write(packets(language, [number]))
                time.sleep(pause)
    except BrokenPipeError:
        pass


def complete_clips(table):
    """The (ball, language) pairs that a report calls complete, and all the balls that it lists."""
    heading, *rows = [line.split() for line in table.split("\n\n")[-1].splitlines()]
    assert heading[3:] == LANGUAGES
    complete = {
        (row[0], language)
        for row in rows
        for language, verdict in zip(LANGUAGES, row[3:])
        if verdict == "complete"
    }
    return complete, [row[0] for row in rows]


run("init", "m", *LANGUAGES)
balls = {}
for spell in range(3):
    recorder = Recorder("m")
    first = spell * BLOCKS_IN_A_SPELL
    numbers = range(first, first + BLOCKS_IN_A_SPELL)

    # The markers reach the end of the spell, and the sound seldom does.
    for number in numbers[::20]:
        start, end = number * BLOCK_SAMPLES + 7, (number + 15) * BLOCK_SAMPLES + 1
        balls[f"ball-{number}"] = range(number, number + 16)
        send("m", "markers", f"ball-{number} {start} {end}\n".encode())
    wait_until(lambda: open("m/markers.txt").read().count("\n") == len(balls))

    feeds = [
        multiprocessing.get_context("fork").Process(
            target=feed, args=(language, numbers, 0.001 * (1 + at)), daemon=True
        )
        for at, language in enumerate(LANGUAGES)
    ]
    for process in feeds:
        process.start()
    wait_until(lambda: all(first + 30 in stored_blocks("m", language) for language in LANGUAGES))
    complete_while_live, _ = complete_clips(run("clips", "m"))
    recorder.stop(signal.SIGKILL)
    for process in feeds:
        process.join()

    stored = {language: stored_blocks("m", language) for language in LANGUAGES}

    # After the second crash, the recorder is left to repair the match as it starts.
    if spell == 1:
        continue

    complete, listed = complete_clips(run("recover", "m"))
    tracks = {language: blocks_of("m", language) for language in LANGUAGES}
    assert len({len(track) for track in tracks.values()}) == 1
    for language, track in tracks.items():
        assert len(track) > max(stored[language]) and len(track) >= numbers[-20] + 16
        for number, block in enumerate(track):
            assert block == (sound(language, number) if number in stored[language] else SILENCE)

    assert listed == list(balls)
    assert complete >= complete_while_live
    assert complete == {
        (ball, language)
        for ball, clip in balls.items()
        for language in LANGUAGES
        if all(tracks[language][number] != SILENCE for number in clip)
    }

# When one track can't be written, its language stops, and the recorder fails once it's told to end.
run("init", "full", "en", "hi")
recorder = Recorder("full")
send("full", "hi", packets("hi", [0]))
resource.prlimit(recorder.process.pid, resource.RLIMIT_FSIZE, (50_000, 50_000))
send("full", "en", packets("en", [100]))
assert "en.wav" in recorder.wait_for("en: stopped: ")
recorder.stop(code=1)
run("recover", "full")
assert blocks_of("full", "hi") == [sound("hi", 0)] and blocks_of("full", "en") == [SILENCE]
