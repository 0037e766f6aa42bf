# instep

A cricket channel records commentary in several languages at once. instep writes one growing WAV file
for each language, and keeps them in step: the same position is the same moment of the match in every
file. After a crash it keeps all the sound that it can verify, fills the rest with silence, and tells
you which languages have each ball complete. It can also join the balls that you pick into a reel in
every language. It runs on Linux.

## How a match is kept
A **match** is one folder. Sound comes into it in numbered **blocks**, which by default are a tenth of
a second long, or 4,800 samples of 16 bits. A block's number says where in the match it belongs.

Each language sends its blocks through a named pipe of its own, and they're written to that
language's **track**, which is a WAV file. The scorer uses one more pipe, to send a **marker** for
each ball. A marker names the ball, and says where its **clip** starts and ends. What comes through
any one pipe is called a **feed**.

Beside each track is its **ledger**, a text file with a line for each block. Once a block is safely on
the disk, its line says `sound` and gives its checksum. A block that matches its line is **verified**.
Where sound is missing, the track has zeros and the ledger says `silence`, which is called **declared
silence**. A clip is **complete** in a language if all of it is verified sound.

A crash can leave the tracks at different lengths. A **repair** brings them all to one length, and
recording goes on from there. That block is the **restart point**.

## Try it
Build the program with `stet release -o out/instep`, and put out/ on your PATH. Then run this in an
empty folder. It records noise in place of commentary, kills the recorder, and recovers the match.

```sh
instep init match en hi
instep record match &

head -c 960000 /dev/urandom | instep number match --first-block 0 > match/pipes/en  # 10 seconds
head -c 480000 /dev/urandom | instep number match --first-block 0 > match/pipes/hi  # 5 seconds
printf '0.1 0 192000\n0.2 200000 400000\n0.3 450000 550000\n' > match/pipes/markers

sleep 1; kill -9 $!; wait
instep recover match --restart-at 120
```

The recorder says `recording from block 0`, and the last command prints this report:

```text
restart at block 120 (sample 576000)
en: silence in blocks 100-119
hi: silence in blocks 50-119

ball  start   end     en        hi
0.1   0       192000  complete  complete
0.2   200000  400000  complete  -
0.3   450000  550000  -         -
```

Hindi's feed ended after five seconds, so only the first ball is complete in both languages. English
keeps all ten of its seconds, and both tracks are now twelve seconds long.

## The commands
| Command | What it does |
|-|-|
| `init DIR LANGUAGE...` | It sets up a match in a folder that's missing or empty. `instep init --help` lists the options for the sample format, and `--max-hours`, which limits the match to a week by default. |
| `record DIR` | It records from the pipes. |
| `recover DIR` | It checks every sample, repairs the match, and prints the report above. |
| `clips DIR` | It checks the sound, and prints the table of balls. It changes nothing, so it can run beside the recorder. |
| `export DIR OUT PICK... [--languages hi,en]` | It joins the picked balls into a reel for each language. It only reads the match, so it too can run beside the recorder. |
| `number DIR --first-block N` | It turns raw samples on standard input into numbered blocks, for a feed that can't make its own. |

The exit code is 0 for success, even with incomplete clips, 1 for a failure and 2 for a wrong command
line. The log goes to standard error.

## Recording a match
Run `init` once, start `record`, and then start the programs that write to the pipes. `record` first
repairs whatever a crash has left. It records until it gets SIGTERM, SIGINT or SIGHUP, or until a
failure has stopped every language. Then it makes another repair, so that the tracks end level.

Block n holds the samples from n × the block size onward, counted from the start of the match. So all
the feeds have to number their blocks from the same clock. Blocks may arrive in any order. The first
one for each number is kept, and a repeat is logged and refused. A pipe takes one writer at a time,
and writers may come and go.

DIR/pipes/LANGUAGE takes each block as a **packet**, which is what `number` writes. Its numbers and
samples are little-endian.

| Bytes | What they hold |
|-|-|
| 4 | `BLOK` |
| 4 | The CRC-32 of the rest of the packet, as zlib computes it |
| 8 | The block's number |
| one block | Signed samples, with the channels interleaved |

DIR/pipes/markers takes a line for each ball, `BALL START END`. The ball's name is any word, and its
clip runs from the sample START to just before END. Send each line in one write.

## Recovering a match
Run `recover` after a crash, or whenever you suspect damage. It keeps each track's verified sound,
moves what it can't verify to the match's unverified/ folder, and declares the rest silence.

The restart point is the furthest block that any ledger or marker reaches. If play has moved on since
the crash, `--restart-at BLOCK` makes it at least that block.

`record` makes a quicker repair, so that it can restart at once: it trusts the ledger wherever the
track is long enough. That's all that a crash calls for. Damage from a bad disk or another program is
found by `clips`, and repaired by `recover`. If a block of sound can't be read at all, both of those
fail and change nothing.

### Taking back a restart point
```sh
instep recover match --restart-at 1200000  # a slip for 120000
instep recover match --end-at 120000
```

`--end-at BLOCK` leaves the match exactly that many blocks long, and can't be combined with
`--restart-at`. The tracks and their ledgers then end just before that block. A match that was shorter
is filled with declared silence. A later `recover` or `record` starts from the new end. If the command
is interrupted, run it again.

It never cuts off verified sound or a ball. It refuses such an end, changes nothing, and says which
end would do, as in `the earliest end is block 100: en has verified sound in block 99`. What can't be
verified goes to unverified/, even from past the new end.

It reads all that it cuts off. In six languages, taking back 33 hours of silence took 10 seconds, and
a week 50 seconds.

## Exporting a reel
A **reel** has the clips of the balls that you pick, one after another. This makes one from the match
in the first example, in the folder `reel`, and prints its **cue sheet**:

```sh
instep export match reel 0.1..0.2
```
```text
reel of 392000 samples (0:00:08.166)
en: no silence
hi: silence from 232000 to 392000

ball  start   end     at      time         en        hi
0.1   0       192000  0       0:00:00.000  complete  complete
0.2   200000  400000  192000  0:00:04.000  complete  lacks 160000
```

Each pick names rows in the table that `clips` prints. They play in the order given, with nothing
between them.

| Pick | Which rows |
|-|-|
| `14.3` | The row with that name. If several have it, that's refused, and the message lists them |
| `14.3@2` | The second row with that name |
| `14.1..14.3@2` | Every row from one to the other. Clips that overlap share those samples, which separate picks never do |

A pick or an end that's exactly a ball's name means that name. Put `--` before a name that starts
with a dash.

OUT has to be missing or empty, and its disk needs room for the whole reel.

| In OUT | What it holds |
|-|-|
| LANGUAGE.wav | A reel that's all verified sound, laid out like a track |
| LANGUAGE.incomplete.wav | In its place, a reel with zeros for the blocks that are silence, damaged or not yet recorded |
| cues.txt | The cue sheet, which appears last. Its silence and `at` are positions in the reel, and `lacks` counts samples |

An export that fails removes its files. One that's killed or loses power may leave unfinished files,
whose names end in `.part`. Empty OUT before you try again.

From a seven-hour day in six languages, one ball took 0.02 seconds, and the whole day 16 seconds and
14 MB of memory. Memory grows with the markers and the sheet, and not with the sound.

## When something fails
If a feed's pipe or one of its files fails, only that feed stops, and the log says so at once, as in
`hi: stopped: REASON`. What arrives in its pipe is then read and thrown away, so a program that writes
to all the pipes can go on. To record that feed again, restart `record`. If any feed has stopped,
`record` ends with a line such as `instep: feeds that failed: hi, markers`, and exits with 1.

If a pipe is removed or replaced, the log names its feed. A new pipe is recorded, and a writer that
still holds the old one is recorded until it hangs up. With no pipe left, the feed stops.

If a pipe is missing, a feed's `>` makes a regular file in its place. `record` reads such a file once,
and says `hi: not a pipe, so it's read once`. If the file then grows, that feed stops, and a restart
alone doesn't bring it back. Stop `record` and the feed's program, and then:

```sh
mv match/pipes/hi hi.rest
instep record match &          # this makes the pipe again
until [ -p match/pipes/hi ]; do sleep 0.1; done
cat hi.rest > match/pipes/hi   # what it already has is refused as a repeat
```

Then start the feed's program again.

If DIR is moved or removed, or is a link that's pointed elsewhere, `record` stops, says why and exits
with 1. It keeps what it had stored, and doesn't touch a new match of that name.

If the disk fails to save blocks that fill a gap in a track, it may also lose what's sent there again.
So instep replaces that track with a copy of itself, and says so in the log. If the log doesn't go on
to say `the copy is made`, make that copy yourself before you record again.

A slow file holds up no other feed. It only holds up its own once 16 MB are waiting to be stored.

Recording never waits for the log. If nobody reads standard error, about 1 MB of lines wait, and the
rest are dropped and counted. Lines about a stopped feed, a lost pipe or a track's copy always wait,
until `record` exits. NOTES.md has the details.

## Limits to know about
- **Run `recover` before `record` on a restored match.** If a ledger is older than its track, `record`
  erases the samples that the ledger calls silence, and keeps no copy. `recover` saves them in
  unverified/.
- **Restore a track and its ledger together.** Sound only verifies against its own ledger, so an empty
  ledger sends its whole track to unverified/.
- **Don't repair a copy that was made with hard links,** as by `cp -al`. It shares its tracks with the
  original, so the repair can cut the original's sound.
- **Edit markers.txt only while nothing records.** Otherwise the markers that come after the edit can
  be lost.
- **One stray far block keeps a match long.** A block with a mistaken number is verified sound like any
  other, so every track is filled up to it, and `--end-at` won't cut it off.
- **An `--end-at` that the disk fails may leave a ledger longer.** A plain `recover` would then make
  every track that long, so run `--end-at` again, with an end that the disk can hold.
- **A marker that's too far for the disk keeps `record` from starting.** Remove its line from
  markers.txt, and then run `recover` with `--end-at`. It takes both steps.
- **A repeated option takes its last value.** So `--languages hi --languages en` exports only English.

## The files of a match
| In DIR | What it holds |
|-|-|
| pipes/ | A named pipe for each language, and one for the markers |
| LANGUAGE.wav | The track, whose samples start at byte 4,096. While it's over 4 GiB it's RF64, the form of WAV for large files |
| LANGUAGE.ledger | A line for each block: `sound` and its checksum, or `silence` |
| markers.txt | The markers, each with a checksum |
| unverified/ | What recovery couldn't verify and took out. en.57.raw is raw samples from block 57 on |
| match.json | The languages and the sample format. Don't edit it: a format that no longer matches its checksum is refused |

## Time and memory
On four cores, with the files in the page cache, a seven-hour day in six languages (14.5 GB) was
recorded in 40 seconds. After it, `record` restarted in about a second, and `recover` took under 10.

A repair needs about 16 bytes of memory for each block of each language, including silence. For a
week in six languages that's 0.6 GB. One far marker is enough to make a match its full length, so
with small blocks, set `--max-hours` no higher than the match needs.

`init` refuses a match in which the number of languages times the whole blocks in `--max-hours` is
over 200,000,000, and says how many hours would fit. At that limit a repair needs 3.4 GB of memory
for six languages, 4.2 GB for two and 6.2 GB for one, and the ledgers take 3.2 GB of the disk. A
restart then takes about 10 seconds, and `recover` one to three minutes.

## What's proved
The compiler proves the statements below for every input. They're about the reads and writes that the
program asks for, and its **syncs**, which ask the disk to make what was written safe from a power cut.
What a disk makes of those in a crash is only tested.

**Setting up**
- `init` makes no folder or file for a match that's over the limit of 200,000,000 blocks. That check
  refuses no match within the limit, and the hours that it works out are the most that fit.

**Recording**
- Of the packets that reach a track, exactly the first for each block of the match that has no sound
  yet is stored, unless a file fails. It's one block long, and is written at the offset that its
  number gives, which is the same in every track. Its checksum goes on that block's line of the ledger.
- Apart from those and the header, nothing is written into a track. No write reaches the samples or
  the line of a block that the ledger has as sound, and no header leaves such a block out.
- A block is only entered as sound once its samples have been written and synced.
- Each new marker that's handed on to be saved, and ends within the match, is added to the end of
  the markers' file and synced, unless that fails.
- Stopping a feed puts it on a list that it never leaves, and `record` only succeeds if that list is
  empty after the recording. Noticing the failure that stops a feed is only tested.

**Checking a track,** if nothing changes it meanwhile
- `recover` and `clips` find a block to be sound exactly when the file has all of it, and its bytes
  match its line of the ledger. They do so for every block of every language.
- `record` finds a block to be sound exactly when the file has all of it, and the ledger says so.

**Repairing,** by `recover` or `record`
- No cut or write reaches a byte that was found to be sound, and every ledger that's saved on the way
  keeps that sound. What's set aside only goes to a name that was found to be free.
- The restart point is the furthest of the ledgers' ends, the markers' ends and `--restart-at`. With
  `--end-at` it's exactly that block, and only then does a ledger lose lines.
- The check of an `--end-at` refuses it exactly when it would cut off sound that was found, or part of
  a ball. No file is changed for such an end, or for one that's past `--max-hours`.
- A repair that succeeds has brought every language's track to that point and synced it, with a header
  that gives that length. Its ledger has the sound that was found, and calls every other block silence.
- A block that isn't sound has been zeroed or cut off, unless it was declared silence already.
  `recover` only leaves such a block if it has read that it's all zeros. `record` doesn't read it.
- Every good line of markers.txt is saved again.

**Reporting**
- Each good line of markers.txt gets a row, which says `complete` for a language exactly when every
  sample of the clip is in a block that was found to be sound. No row comes from `record`'s quicker
  check.
- `clips` changes no file.

**Locking**
- Nothing is repaired or recorded until the step that takes the lock has returned. That this step
  really locks the match is only tested.
- A command opens at most one folder to change it, and changes no file by its path. So another match
  that takes DIR's name isn't changed. Pipes have to be opened by path, and that they're the right
  match's is only tested.

**Exporting**
- A reel's layout, which is the plan of where each clip goes, gives each position one moment of the
  match. It has all of each clip at the position that it gives for that clip.
- Every sample that's written to a language's reel is where the layout puts it, and comes from a whole
  block of that language's track that matched a checksum. The bytes that were checked are the ones
  that are written, so this holds even if the track changes. The checksum is the one on that block's
  line of the ledger, if the ledger doesn't change meanwhile.
- The gaps that are found in a reel are exactly the samples that weren't written, in order, and no two touch.
- The file's length, and the length in its header, depend only on the layout and the format.
- The name that's chosen is LANGUAGE.wav exactly when there's no gap, and the word for a clip is
  `complete` exactly when no gap is in it.

## What's only tested
Most tests run the real program on a simulated machine, whose disk can fail, hang or lose power. The
scripts in test/ run it with real pipes and signals. These things are tested, and not proved:

- The pipes are read, and the packets and markers in them are found and handed on to be stored.
- A failure stops just its own feed, whose pipe is still read. The blocks before a failed write are
  kept, and the other feeds go on during a track's copy.
- A moved folder, a replaced pipe or a changed file in its place is noticed, and links inside a match
  are followed.
- Writers who come and go keep up with slow syncs, and a slow file holds up no other feed. strace's
  delays and the simulated disk stand in for a slow disk.
- A stuck log holds nothing up, and the right lines are kept, dropped and counted.
- A block's checksum covers its number and all of its samples. The proofs take that as given.
- The good lines of markers.txt are told from the damaged ones, and a saved marker reads back.
- Each command passes on its options, and `record` makes the quick repair at both ends.
- Each language has files and a pipe of its own, and a changed sample format is refused.
- A header has the right sample format. The report is printed with the right headings, layout and
  list of silence.
- unverified/ gets all that `recover` takes out, apart from zeros.
- A refused `--end-at` names the earliest end, and a later command starts from a new end.
- A recorder or a recovery keeps its lock until it ends, so that a second one is kept out, and `clips`
  can run beside it.
- A pick names the right rows. The reel has just their clips, the right ones share samples, and every
  language gets the same layout. No verified sound is left out, and what isn't written reads as zeros.
- An export's cue sheet has the right lines, times and counts. It refuses what it should, renames and
  removes its files, and leaves the match as it was. Exports run against a plain model, with kills,
  power cuts and failures, three at once, and for real beside a recorder and on a track that keeps
  changing.
- A match survives a crash, and running a recovery again gives the same tracks. Recording and recovery
  run with tiny blocks and with full-size ones, and with kills, power cuts and failures at their file
  operations, mostly one at a time. That includes the copy of a track after a failed sync. A kill
  before that copy is made can lose a block that's sent again.
- The built program survives SIGKILL during six live feeds, records the last block of a week-long
  match, and takes an RF64 track back to a plain WAV. slow/day.sh times a whole day.

Real power cuts and failing disks haven't been tried. The checksums are CRC-32s, so they catch
accidents and not forgery.

## Working on the program
`stet test --scripts` runs the tests, and `stet prove` the proofs. NOTES.md has the rules that a change
must keep. src/main.stet has the commands, and each module begins by saying what it's for.

| For | Read, in this order |
|-|-|
| A match's folder | folder, settings, size_limit, links |
| Running and stopping the feeds | recorder, progress, log_queue |
| Reading a feed | feed, pipe, tap, pipe_path, spent_file, inbox |
| Storing a feed | intake, packets, track, ledger, wav, track_copy, marker_file, markers |
| Checking and repairing | survey, repair, recovery, clips, report |
| Exporting | export, picks, reel, splice, silence, cue_sheet |

A module's own tests are beside it, and the tests of whole commands are in src/scenes/. The scripts
share their helpers through test/rig.py.
