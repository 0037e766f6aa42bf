# instep

Records commentary in several languages from named pipes, as one growing WAV file for each. After a
crash it keeps each track's verified sound, inserts declared silence up to the restart point, and
lists which languages have a complete clip of each ball. It can also join picked balls into a reel in
every language. It runs on Linux.

Build it with `stet release -o out/instep`, and put out/ on your PATH.

## Try it
Noise stands in for commentary. By default a block is a tenth of a second: 4,800 samples of 16 bits.

```sh
instep init match en hi
instep record match &

head -c 960000 /dev/urandom | instep number match --first-block 0 > match/pipes/en  # 10 seconds
head -c 480000 /dev/urandom | instep number match --first-block 0 > match/pipes/hi  # 5 seconds
printf '0.1 0 192000\n0.2 200000 400000\n0.3 450000 550000\n' > match/pipes/markers

sleep 1; kill -9 $!; wait
instep recover match --restart-at 120
```
```text
restart at block 120 (sample 576000)
en: silence in blocks 100-119
hi: silence in blocks 50-119

ball  start   end     en        hi
0.1   0       192000  complete  complete
0.2   200000  400000  complete  -
0.3   450000  550000  -         -
```

| Command | What it does |
|-|-|
| `init DIR LANGUAGE...` | Sets up a match. `instep init --help` has the options for the sample format |
| `record DIR` | Repairs what a crash left, and records until SIGTERM, SIGINT or SIGHUP, or until every language has stopped. Then it levels the tracks |
| `recover DIR [--restart-at BLOCK]` | Checks every sample, repairs the match, and prints the report above |
| `recover DIR --end-at BLOCK` | The same, but leaves the match exactly BLOCK blocks long. It can't be combined with `--restart-at` |
| `clips DIR` | Checks the sound and prints the table of balls. It changes nothing, so it can run beside the recorder |
| `export DIR OUT PICK... [--languages hi,en]` | Joins the picked balls into a reel for each language. It only reads the match, so it too can run beside the recorder |
| `number DIR --first-block N` | Turns raw samples on standard input into packets, for a feed that can't make its own |

The exit code is 0 for success, even with incomplete clips, 1 for a failure and 2 for a wrong command line.

## Taking back a restart point
```sh
instep recover match --restart-at 1200000  # a slip for 120000
instep recover match --end-at 120000
```

The tracks and their ledgers then end just before that block, and a track that's small enough is a
plain WAV again. A match that was shorter is filled with declared silence. A later `recover` or
`record` starts from the new end. If the command is interrupted, run it again.

It never cuts off verified sound or a ball. It refuses such an end, changes nothing, and says which
end would do, as in `the earliest end is block 100: en has verified sound in block 99`. What can't be
verified goes to unverified/, even from past the new end.

It reads all that it cuts off. In six languages, taking back 33 hours of silence took 10 seconds, and
a week 50 seconds.

## Reels
```sh
instep export match reel 0.1..0.2
```
```text
reel of 392000 samples (0:00:08.166)
en: no silence
hi: silence from 232000 to 392000

ball  start   end     at      time         en        hi
0.1   0       192000  0       0:00:00.000  complete  complete
0.2   200000  400000  192000  0:00:04.000  complete  lacks 160000
```

Picks are rows of the table of `clips`, and play in the order given, with nothing between them.

| Pick | Which rows |
|-|-|
| `14.3` | The row with that name. If several have it, that's refused, and the message lists them |
| `14.3@2` | The second row with that name |
| `14.1..14.3@2` | Every row from one to the other. Clips that overlap share those samples, which separate picks never do |

A pick or an end that's exactly a ball's name means that name. Put `--` before a name that starts
with a dash.

OUT has to be missing or empty, and its disk needs room for the whole reel.

| In OUT | What it holds |
|-|-|
| LANGUAGE.wav | A reel that's all verified sound, from byte 4,096. Past 4 GiB it's RF64 |
| LANGUAGE.incomplete.wav | In its place, a reel with zeros for the blocks that are silence, damaged or not yet recorded |
| cues.txt | The sheet above, which appears last. Its silence and `at` are positions in the reel, and `lacks` counts samples |

An export that fails removes its files. One that's killed or loses power may leave unfinished files,
whose names end in `.part`. Empty OUT before you try again.

From a seven-hour day in six languages, one ball took 0.02 seconds, and the whole day 16 seconds and
14 MB of memory. Memory grows with the markers and the sheet, and not with the sound.

## The pipes
Block n holds the samples from n × the block size onward, counted from the start of the match. All
the feeds have to number their blocks from the same clock. A pipe takes one writer at a time, and
writers may come and go.

DIR/pipes/LANGUAGE takes a packet for each block. Numbers and samples are little-endian.

| Bytes | What |
|-|-|
| 4 | `BLOK` |
| 4 | The CRC-32 of the rest of the packet, as zlib computes it |
| 8 | The block's number |
| one block | Signed samples, with the channels interleaved |

DIR/pipes/markers takes a line for each ball, `BALL START END`. The ball's name is any word, and its
clip runs from the sample START to just before END. Send each line in one write.

## When something fails
If a feed's pipe or one of its files fails, only that feed stops, and the log says so at once, as in
`hi: stopped: REASON`. What arrives in its pipe is then read and thrown away, so a program that writes
to all the pipes can go on. To record that feed again, restart `record`. A `record` in which any feed
stopped names them as it ends, and exits with 1.

If a pipe is removed or replaced, the log names its feed. A new pipe is recorded, and a writer that
still holds the old one is recorded until it hangs up. With no pipe left, the feed stops.

If a pipe is missing, a feed's `>` makes a regular file in its place. `record` reads such a file once,
and says `hi: not a pipe, so it's read once`. If the file then grows, that feed stops, and a restart
alone doesn't bring it back. Stop `record` and the feed's program, and then:

```sh
mv match/pipes/hi hi.rest
instep record match &          # this makes the pipe again
until [ -p match/pipes/hi ]; do sleep 0.1; done
cat hi.rest > match/pipes/hi   # what it already has is refused as a repeat
```

Then start the feed's program again.

If DIR is moved or removed, or is a link that's pointed elsewhere, `record` stops, says why and exits
with 1. It keeps what it had stored, and doesn't touch a new match of that name.

A slow file holds up no other feed, and its own only once 16 MB are waiting for it.

Recording never waits for the log. If nobody reads standard error, about 1 MB of lines wait, and the
rest are dropped and counted. Lines about a stopped feed, a lost pipe or a track's copy always wait,
until `record` exits. NOTES.md has the details.

## The files
| In DIR | What it holds |
|-|-|
| LANGUAGE.wav | The track, whose samples start at byte 4,096. Past 4 GiB it's RF64 |
| LANGUAGE.ledger | A line for each block: `sound` and its checksum, or `silence` |
| markers.txt | The markers, each with a checksum |
| unverified/ | What recovery couldn't verify and took out. en.57.raw is raw samples from block 57 on |
| match.json | The languages and the sample format. Don't edit it: a format that no longer matches its checksum is refused |

Sound is *verified* if it matches its line in the ledger, which is only written once the samples are
on the disk. So that it can restart at once, `record` trusts the ledger wherever the file is long
enough. Damage from a bad disk or another program is found by `clips`, and repaired by `recover`.
If a block of sound can't be read at all, both fail and change nothing.

On four cores, with the files in the page cache, a seven-hour day in six languages (14.5 GB) was
recorded in 40 seconds. After it, `record` restarted in about a second, and `recover` took under 10.

A repair needs about 16 bytes of memory for each block of each language, including silence. For a
week in six languages that's 0.6 GB. One far marker is enough to make a match its full length, so
with small blocks, set `--max-hours` no higher than the match needs.

`init` refuses a match in which the number of languages times the whole blocks in `--max-hours` is
over 200,000,000, and says how many hours would fit. At that limit a repair needs 3.4 GB of memory
for six languages, 4.2 GB for two and 6.2 GB for one, and the ledgers take 3.2 GB of the disk. A
restart then takes about 10 seconds, and `recover` one to three minutes.

## What's proved
The proofs are about the reads, writes and syncs that the program asks for. What a disk makes of
those in a crash is only tested.

**Setting up**
- `init` makes no folder or file for a match that's over the limit of 200,000,000 blocks. That check
  refuses no match within the limit, and the hours that it works out are the most that fit.

**Recording**
- Of the packets that reach a track, exactly the first for each block of the match that has no sound
  yet is stored, unless a file fails. It's one block long, and is written at the offset that its
  number gives, which is the same in every track. Its checksum goes on that block's line of the ledger.
- Apart from those and the header, nothing is written into a track. No write reaches the samples or
  the line of a block that the ledger has as sound, and no header leaves such a block out.
- A block is only entered as sound once its samples have been written and synced.
- Each new marker that's handed on to be saved, and ends within the match, is added to the end of
  the markers' file and synced, unless that fails.
- `record` fails if the recorder reports that any feed stopped. Noticing that is only tested.

**Checking a track,** if nothing changes it meanwhile
- `recover` and `clips` find a block to be sound exactly when the file has all of it, and its bytes
  match its line of the ledger. They do so for every block of every language.
- `record` finds a block to be sound exactly when the file has all of it, and the ledger says so.

**Repairing,** by `recover` or `record`
- No cut or write reaches a byte that was found to be sound, and every ledger that's saved on the way
  keeps that sound. What's set aside only goes to a name that was found to be free.
- The restart point is the furthest of the ledgers' ends, the markers' ends and `--restart-at`. With
  `--end-at` it's exactly that block, and only then does a ledger lose lines.
- The check of an `--end-at` refuses it exactly when it would cut off sound that was found, or part of
  a ball. No file is changed for such an end, or for one that's past `--max-hours`.
- A repair that succeeds has brought every language's track to that point and synced it, with a header
  that gives that length. Its ledger has the sound that was found, and calls every other block silence.
- A block that isn't sound has been zeroed or cut off, unless it was declared silence already.
  `recover` only leaves such a block if it has read that it's all zeros. `record` doesn't read it.
- Every good line of markers.txt is saved again.

**Reporting**
- Each good line of markers.txt gets a row, which says `complete` for a language exactly when every
  sample of the clip is in a block that was found to be sound. No row comes from `record`'s quicker
  check.
- `clips` changes no file.

**Locking**
- Nothing is repaired or recorded until the step that takes the lock has returned. That this step
  really locks the match is only tested.
- A command opens at most one folder to change it, and changes no file by its path. So another match
  that takes DIR's name isn't changed. Pipes have to be opened by path, and that they're the right
  match's is only tested.

**Exporting**
- A reel's layout gives each of its positions one moment of the match, and has all of each cued clip
  where its cue says.
- Every sample that's written to a language's reel is where the layout puts it, and comes from a whole
  block of that language's track that matched a checksum. The bytes that were checked are the ones
  that are written, so this holds even if the track changes. The checksum is the one on that block's
  line of the ledger, if the ledger doesn't change meanwhile.
- The gaps that are found are exactly the samples that weren't written, in order, and no two touch.
- The file's length, and the length in its header, depend only on the layout and the format.
- The name that's chosen is LANGUAGE.wav exactly when there's no gap, and the word for a clip is
  `complete` exactly when no gap is in it.

## What's only tested
- Reading the pipes, finding the packets and markers in them, and handing those on to be stored.
- That a failure stops just its own feed, whose pipe is still read, that the blocks before a failed
  write are kept, and that the other feeds go on during a track's copy.
- That a moved folder, a replaced pipe or a changed file in its place is noticed, and that links inside
  a match are followed.
- That writers who come and go keep up with slow syncs, and that a slow file holds up no other feed.
  strace's delays and the simulated disk stand in for a slow disk.
- That a stuck log holds nothing up, and which lines are kept, dropped and counted.
- That a block's checksum covers its number and all of its samples. The proofs take it as given.
- Which lines of markers.txt are good, and that a saved marker reads back.
- That each command passes on its options, and that `record` makes the quick repair at both ends.
- That each language has files and a pipe of its own, and that a changed sample format is refused.
- The sample format in a header, the report's headings, layout and list of silence, and printing it.
- That unverified/ gets all that `recover` takes out, apart from zeros. `record` can erase samples that
  the ledger calls silence, and keeps no copy of those.
- The earliest end that a refused `--end-at` names, and that a later command starts from the new end.
- That a recorder or a recovery keeps its lock until it ends, so that a second one is kept out, and
  that `clips` can run beside it.
- In an export: which rows a pick names, that the reel has just their clips, which of them share
  samples, that every language gets the same layout, that no verified sound is left out, and that what
  isn't written reads as zeros. So are the sheet's lines, times and counts, the refusals, renaming and
  removing the files, and that the match stays as it was. Exports run against a plain model, on the
  simulated disk with its kills, power cuts and failures, three at once, and for real beside a
  recorder and on a track that keeps changing.
- Crashes, and that running a recovery again gives the same tracks. Recording and recovery run on a
  simulated disk, with tiny blocks and with full-size ones, and with kills, power cuts and failures at
  their file operations. That includes the copy of a track that's made after a failed sync (see
  NOTES.md). The tests mostly try one fault at a time. A kill before that copy is made can lose a
  block that's sent again. Real power cuts and failing disks haven't been tried.
- Real pipes, signals, SIGKILL during six live feeds, the last block of a week-long match, and taking
  an RF64 track back to a plain WAV, by the scripts in test/. slow/day.sh times a whole day.

The checksums are CRC-32s, so they catch accidents and not forgery.
