#!/usr/bin/env python3
"""Kills the recorder while six feeds and a scorer write to it."""
from rig import *

LANGUAGES = ["en", "hi", "ta", "te", "kn", "bn"]
BLOCKS_IN_A_SPELL = 400


def feed(language, numbers, pause):
    try:
        with open(f"m/pipes/{language}", "wb", buffering=0) as pipe:
            for number in numbers:
                pipe.write(packets(language, [number]))
                time.sleep(pause)
    except BrokenPipeError:
        pass


def complete_clips(table):
    """The (ball, language) pairs that a table calls complete."""
    return {
        (ball, language)
        for ball, row in table.items()
        for language, verdict in zip(LANGUAGES, row)
        if verdict == "complete"
    }


run("init", "m", *LANGUAGES)
balls = {}
for spell in range(3):
    recorder = Recorder("m")
    first = spell * BLOCKS_IN_A_SPELL
    numbers = range(first, first + BLOCKS_IN_A_SPELL)

    # The markers reach the end of the spell, and the sound seldom does.
    for number in numbers[::20]:
        start, end = number * BLOCK_SAMPLES + 7, (number + 15) * BLOCK_SAMPLES + 1
        balls[f"ball-{number}"] = range(number, number + 16)
        send("m", "markers", f"ball-{number} {start} {end}\n".encode())
    wait_until(lambda: open("m/markers.txt").read().count("\n") == len(balls))

    feeds = [in_background(feed, language, numbers, 0.001 * (1 + at)) for at, language in enumerate(LANGUAGES)]
    wait_until(lambda: all(first + 30 in stored_blocks("m", language) for language in LANGUAGES))
    complete_while_live = complete_clips(verdicts("m"))
    recorder.stop(signal.SIGKILL)
    for process in feeds:
        process.join()

    stored = {language: stored_blocks("m", language) for language in LANGUAGES}

    # After the second crash, the recorder is left to repair the match as it starts.
    if spell == 1:
        continue

    table = verdicts("m", run("recover", "m").split("\n\n")[-1])
    length = len(blocks_of("m", "en"))
    assert length >= numbers[-20] + 16 and all(length > max(blocks) for blocks in stored.values())
    check_tracks("m", length, **stored)

    complete = complete_clips(table)
    assert list(table) == list(balls)
    assert complete >= complete_while_live
    assert complete == {
        (ball, language)
        for ball, clip in balls.items()
        for language in LANGUAGES
        if all(number in stored[language] for number in clip)
    }
