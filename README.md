# instep

Records commentary in several languages from named pipes, as one growing WAV file for each. After a
crash it keeps each track's verified sound, inserts declared silence up to the restart point, and
lists which languages have a complete clip of each ball. It runs on Linux.

Build it with `stet release -o out/instep`, and put out/ on your PATH.

## Try it
Noise stands in for commentary. By default a block is a tenth of a second: 4,800 samples of 16 bits.

```sh
instep init match en hi
instep record match &

head -c 960000 /dev/urandom | instep number match --first-block 0 > match/pipes/en  # 10 seconds
head -c 480000 /dev/urandom | instep number match --first-block 0 > match/pipes/hi  # 5 seconds
printf '0.1 0 192000\n0.2 200000 400000\n0.3 450000 550000\n' > match/pipes/markers

sleep 1; kill -9 $!; wait
instep recover match --restart-at 120
```
```text
restart at block 120 (sample 576000)
en: silence in blocks 100-119
hi: silence in blocks 50-119

ball  start   end     en        hi
0.1   0       192000  complete  complete
0.2   200000  400000  complete  -
0.3   450000  550000  -         -
```

| Command | What it does |
|-|-|
| `init DIR LANGUAGE...` | Sets up a match. `instep init --help` has the options for the sample format |
| `record DIR` | Repairs what a crash left, and records until SIGTERM, SIGINT or SIGHUP. Then it levels the tracks |
| `recover DIR [--restart-at BLOCK]` | Checks every sample, repairs the match, and prints the report above |
| `clips DIR` | Checks the sound and prints the table of balls. It changes nothing, so it can run beside the recorder |
| `number DIR --first-block N` | Turns raw samples on standard input into packets, for a feed that can't make its own |

The exit code is 0 for success, even with incomplete clips, 1 for a failure and 2 for a wrong command line.

## The pipes
Block n holds the samples from n × the block size onward, counted from the start of the match. All
the feeds have to number their blocks from the same clock. A pipe takes one writer at a time, and
writers may come and go.

DIR/pipes/LANGUAGE takes a packet for each block. Numbers and samples are little-endian.

| Bytes | What |
|-|-|
| 4 | `BLOK` |
| 4 | The CRC-32 of the rest of the packet, as zlib computes it |
| 8 | The block's number |
| one block | Signed samples, with the channels interleaved |

DIR/pipes/markers takes a line for each ball, `BALL START END`. The ball's name is any word, and its
clip runs from the sample START to just before END.

## The files
| In DIR | What it holds |
|-|-|
| LANGUAGE.wav | The track, whose samples start at byte 4,096. Past 4 GiB it's RF64 |
| LANGUAGE.ledger | A line for each block: `sound` and its checksum, or `silence` |
| markers.txt | The markers, each with a checksum |
| unverified/ | What recovery couldn't verify and took out. en.57.raw is raw samples from block 57 on |
| match.json | The languages and the sample format. Don't edit it |

Sound is *verified* if it matches its line in the ledger, which is only written once the samples are
on the disk. So that it can restart at once, `record` trusts the ledger wherever the file is long
enough. Damage from a bad disk or another program is found by `clips`, and repaired by `recover`.

On four cores, with the files in the page cache, a seven-hour day in six languages (14.5 GB) was
recorded in 40 seconds. After it, `record` restarted in about a second, and `recover` took under 10.

## What's proved
- A block that's read is judged to be sound exactly when it's whole and matches its ledger's checksum.
- A clip is judged complete exactly when every one of its samples is in a block that was found to be
  sound, and every marker gets a clip.
- When recovery mends a track, no cut or write reaches a byte that was found to be sound. The ledger
  that it works out keeps that sound, and calls every other block silence.
- The restart point is at or past the end of every ledger and every marker that was read.
- The recorder never picks a block to write that its ledger has as sound. Each block that it picks is
  a packet's samples under that packet's number, and a number gives the same offset in every track.

## What's only tested
- Reading the files, packets and markers that those decisions start from, and printing the report.
- That every good packet is stored, that silence is all zeros, and that headers and lengths are right.
- Crashes. Recording and recovery run on a simulated disk, with kills, power cuts and failures at
  their file operations. Real power cuts haven't been tried.
- Real pipes, signals, SIGKILL during six live feeds, and the last block of a week-long match, by the
  scripts in test/. slow/day.sh times a whole day.
- That a second recorder or recovery is kept out.

The checksums are CRC-32s, so they catch accidents and not forgery.
