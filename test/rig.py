"""What the scripts share: a feed and a WAV reader that owe nothing to the program's own."""
import atexit
import json
import multiprocessing
import os
import random
import resource
import shutil
import signal
import struct
import subprocess
import threading
import time
import wave
import zlib

PROGRAM = os.environ["PROGRAM"]
BLOCK_SAMPLES = 4800
BLOCK_BYTES = 2 * BLOCK_SAMPLES
SILENCE = bytes(BLOCK_BYTES)


def give_up(*_):
    raise TimeoutError("the script is stuck")


# Opening a pipe that nobody reads would wait forever.
signal.signal(signal.SIGALRM, give_up)
signal.alarm(300)


def skip(why):
    """Ends the script, and reports that the rest of it can't run on this machine."""
    with open(os.environ["SKIP_FILE"], "w") as reason:
        reason.write(why)
    raise SystemExit


def in_background(work, *arguments):
    process = multiprocessing.get_context("fork").Process(target=work, args=arguments, daemon=True)
    process.start()
    return process


def run(*arguments):
    return subprocess.run([PROGRAM, *arguments], check=True, stdout=subprocess.PIPE, text=True).stdout


def sound(language, number):
    """The samples of one block, which differ from those of every other."""
    return random.Random(f"{language} {number}").randbytes(BLOCK_BYTES)


def packet(number, samples):
    body = struct.pack("<Q", number) + samples
    return b"BLOK" + struct.pack("<I", zlib.crc32(body)) + body


def packets(language, numbers):
    return b"".join(packet(number, sound(language, number)) for number in numbers)


def send(match, name, data):
    with open(f"{match}/pipes/{name}", "wb") as pipe:
        pipe.write(data)


def send_soon(match, name, data):
    """Opens the pipe as a writer that would only wait two seconds for a reader."""
    deadline = time.monotonic() + 2
    while True:
        try:
            pipe = os.open(f"{match}/pipes/{name}", os.O_WRONLY | os.O_NONBLOCK)
            break
        except OSError:
            assert time.monotonic() < deadline, f"{match}: a writer is blocked"
            time.sleep(0.01)
    os.set_blocking(pipe, True)
    os.write(pipe, data)
    os.close(pipe)


def item(name, number):
    """A block, or the marker of a ball that lasts for that block."""
    marker = f"ball-{number} {number * BLOCK_SAMPLES} {(number + 1) * BLOCK_SAMPLES}\n"
    return marker.encode() if name == "markers" else packets(name, [number])


def remove_pipe(match, name, last_words=b"", then_make=None):
    """Removes a pipe while a writer holds it. That writer hangs up last, after `then_make(path)`."""
    with open(f"{match}/pipes/{name}", "wb") as pipe:
        pipe.write(last_words)
        os.remove(pipe.name)
        if then_make:
            then_make(pipe.name)


def replace_pipe(match, name, make):
    """Puts what `make(path)` makes in a pipe's place, or nothing, in one step and with no writer."""
    path = f"{match}/pipes/{name}"
    if make:
        make(f"{path}.new")
        os.replace(f"{path}.new", path)
    else:
        os.remove(path)


def link_outside(path):
    os.symlink(os.devnull, path)


def limit_files(pid, size):
    resource.prlimit(pid, resource.RLIMIT_FSIZE, (size, size))


def blocks_of(match, language):
    """Reads a track as a player would, trusting its header."""
    with wave.open(f"{match}/{language}.wav") as track:
        assert (track.getframerate(), track.getnchannels(), track.getsampwidth()) == (48000, 1, 2)
        return list(iter(lambda: track.readframes(BLOCK_SAMPLES), b""))


def stored_blocks(match, language):
    """The numbers of the blocks that a ledger calls sound."""
    with open(f"{match}/{language}.ledger", "rb") as ledger:
        return {number for number, line in enumerate(ledger) if line.startswith(b"sound")}


def wait_until(condition):
    deadline = time.monotonic() + 60
    while not condition():
        assert time.monotonic() < deadline, "waited for a minute"
        time.sleep(0.01)


def verdicts(match, table=None):
    """What a table of balls says of each, with a word for each language. By default it's from `clips`."""
    heading, *rows = [line.split() for line in (table or run("clips", match)).splitlines()]
    with open(f"{match}/match.json") as settings:
        assert heading[3:] == json.load(settings)["languages"], heading
    balls = {row[0]: row[3:] for row in rows}
    assert len(balls) == len(rows), "a ball is listed twice"
    return balls


def stored_items(match, name):
    """The numbers of a feed's items that have been stored."""
    if name == "markers":
        return {int(ball.removeprefix("ball-")) for ball in verdicts(match)}
    return stored_blocks(match, name)


def check_tracks(match, length, **heard):
    """Checks that each language has just these blocks as sound, and silence up to `length`."""
    for language, numbers in heard.items():
        expected = [sound(language, at) if at in numbers else SILENCE for at in range(length)]
        assert stored_blocks(match, language) == set(numbers), (match, language)
        assert blocks_of(match, language) == expected, (match, language)
        assert os.path.getsize(f"{match}/{language}.wav") == 4096 + length * BLOCK_BYTES


def slowed(calls, delay, path=None):
    """The start of a command that delays these system calls, on one file or on all."""
    if not shutil.which("strace"):
        skip("it needs strace, to stand in for a slow disk")
    only = ["-P", os.path.abspath(path)] if path else []
    options = ["-e", f"trace={calls}", "-e", f"inject={calls}:delay_enter={delay}"]
    return ["strace", "-D", "-f", "--seccomp-bpf", "-o", os.devnull, *only, *options]


class Recorder:
    def __init__(self, match, under=()):
        self.process = subprocess.Popen([*under, PROGRAM, "record", match], stderr=subprocess.PIPE, text=True)
        atexit.register(self.process.kill)
        self.restart = int(self.wait_for("recording from block").split()[-1])

    def wait_for(self, start, seconds=300):
        """Reads the log up to a line that starts this way, and returns that line."""
        deadline = threading.Timer(seconds, self.process.kill)
        deadline.daemon = True
        deadline.start()
        for line in self.process.stderr:
            if line.startswith(start):
                deadline.cancel()
                return line
        raise AssertionError(f"the recorder didn't say `{start}` before it ended, or in {seconds} s")

    def stop(self, how=signal.SIGTERM, code=0):
        """Returns the rest of its log."""
        self.process.send_signal(how)
        log = self.process.stderr.read()
        assert self.process.wait() == (-how if how == signal.SIGKILL else code), log

        # The runtime of a development build has its own line on a failed write, in no fixed place.
        return log.replace("Disk.write_at failed: too_large (said once an hour)\n", "")


def record_new(match, languages=("en", "hi"), under=()):
    """Sets up a match, and starts a recorder on it."""
    run("init", match, *languages)
    return Recorder(match, under)
