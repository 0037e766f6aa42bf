"""What the scripts share: a feed and a WAV reader that owe nothing to the program's own."""
import atexit
import os
import random
import signal
import struct
import subprocess
import time
import wave
import zlib

PROGRAM = os.environ["PROGRAM"]
BLOCK_SAMPLES = 4800
BLOCK_BYTES = 2 * BLOCK_SAMPLES
SILENCE = bytes(BLOCK_BYTES)


def give_up(*_):
    raise TimeoutError("the script is stuck")


# Opening a pipe that nobody reads would wait forever.
signal.signal(signal.SIGALRM, give_up)
signal.alarm(300)


def run(*arguments):
    return subprocess.run([PROGRAM, *arguments], check=True, stdout=subprocess.PIPE, text=True).stdout


def sound(language, number):
    """The samples of one block, which differ from those of every other."""
    return random.Random(f"{language} {number}").randbytes(BLOCK_BYTES)


def packet(number, samples):
    body = struct.pack("<Q", number) + samples
    return b"BLOK" + struct.pack("<I", zlib.crc32(body)) + body


def packets(language, numbers):
    return b"".join(packet(number, sound(language, number)) for number in numbers)


def send(match, name, data):
    with open(f"{match}/pipes/{name}", "wb") as pipe:
        pipe.write(data)


def blocks_of(match, language):
    """Reads a track as a player would, trusting its header."""
    with wave.open(f"{match}/{language}.wav") as track:
        assert (track.getframerate(), track.getnchannels(), track.getsampwidth()) == (48000, 1, 2)
        return list(iter(lambda: track.readframes(BLOCK_SAMPLES), b""))


def stored_blocks(match, language):
    """The numbers of the blocks that a ledger calls sound."""
    with open(f"{match}/{language}.ledger", "rb") as ledger:
        return {number for number, line in enumerate(ledger) if line.startswith(b"sound")}


def wait_until(condition):
    deadline = time.monotonic() + 60
    while not condition():
        assert time.monotonic() < deadline, "waited for a minute"
        time.sleep(0.01)


class Recorder:
    def __init__(self, match):
        self.process = subprocess.Popen([PROGRAM, "record", match], stderr=subprocess.PIPE, text=True)
        atexit.register(self.process.kill)
        for line in self.process.stderr:
            if line.startswith("recording from block"):
                self.restart = int(line.split()[-1])
                return
        raise AssertionError("the recorder didn't start")

    def stop(self, how=signal.SIGTERM):
        """Returns the rest of its log."""
        self.process.send_signal(how)
        log = self.process.stderr.read()
        assert self.process.wait() == (-how if how == signal.SIGKILL else 0), log
        return log
