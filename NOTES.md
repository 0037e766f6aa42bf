# Notes
README.md explains the words that are used here.

## Rules that must always hold
1. The same sample position is the same match moment in every language.
2. Good sound is never cut or written over, whatever happens to another track.
3. A clip is called complete only if all of it is verified sound, and every such clip is called complete.
4. After either repair, every track is as long as the others and has a true header, no marker points past the end, and each block is entered as sound or as silence.
   - After `recover`, whatever isn't verified sound is declared silence, and all zeros, whatever had damaged it.
   - After the repair that `record` makes as it starts and stops, the same holds for all that a crash or a failed write can leave. It doesn't read a whole block that's entered as sound, or one that's declared silence. If a bad disk or another program has changed one, it keeps its entry until `recover`, though damaged sound is never called complete.
5. A ball whose marker was saved is always listed, unless a bad disk or another program damages its line, which is logged.
6. A crash during recovery does no harm: running the same command again gives the same tracks.
7. Only one recorder or recovery changes a match at a time.
8. One feed's failure, or an unread log, never costs another feed a block or a marker. One feed's slow file never holds up another.
9. A stopped language keeps its verified sound, and nothing that was thrown away is called complete.
10. `record` never exits with 0 after a feed has stopped.
11. An export's files are equally long, and the same position is the same match moment in each.
12. Every exported sample is either verified sound or a zero that the sheet declares, even if the track changes meanwhile.
13. An exported file named LANGUAGE.wav holds no inserted silence.
14. An export changes none of the match's files, never leaves an unfinished file under a finished one's name, and saves cues.txt last.
15. A command never changes, or takes blocks from, a match that it didn't lock. `clips` and `export` take no lock, and only read the match that they first opened.

## Other rules
These are the ones that neither SPEC.md nor README.md gives.

### Settings and files
- `init` refuses a match that's too large without creating anything. If not even an hour fits, it says to raise `--block-samples`. The limit doesn't apply to opening a match.
- A match.json without a `format_checksum` is believed as it is.
- A missing track, ledger or markers.txt is an error, since no crash removes a file. An empty file in its place lets a command go on.
- A link in the match is followed if it stays inside. Apart from the pipes' links, it's looked up once, as the command starts.
- If its folder's name passes to another, `recover`, `init` or `export` finishes in the folder that it opened. In `record`, each feed stops within a quarter of a second or so, even if a writer holds its pipe, and the match is levelled wherever it now is.

### Blocks and markers
- The recorder never looks at its own clock, so it can't tell if a wrong number puts a block at the wrong moment.
- Zeros that a feed sent are sound. Only zeros that the program inserted are silence, which later blocks can still fill.
- Bytes in a pipe that aren't a packet are logged and skipped, up to the next packet.
- `number` leaves out a last block that isn't full, and says so. Padding it would hide silence.
- A block or a marker past `--max-hours` is logged and refused.
- While recording, a track whose feed is idle is shorter than the others, until its next block or the next repair.
- A marker stands alone. It may come before its sound, and stays listed even if the sound never comes. A lost marker changes no other clip.
- The same marker twice counts once. The same ball at other positions, as after a wide, is another row. Rows are in the order of their starts, and then in the order in which their markers were saved.
- A marker's line needs its newline, and with that can be 4,096 bytes long. Any other is logged and refused.
- That line has no checksum in the pipe, so that `echo` can send it. If a scorer dies partway through one, and the next opens the pipe before the recorder has seen it close, their bytes join. That marker is then refused, or saved wrongly, as when `14.` and `14.3` make the ball `14.14.3`.

### Pipes, and files in their place
- A feed's name is looked at four times a second, and after each hang-up. If its pipe has gone, the log says `hi: its pipe was removed or replaced`, and a new pipe is recorded at once. If no pipe has the name, the feed stops as soon as the old one has no writer, and all that came through it is stored before the log says so. The exception is a regular file that's there when that writer hangs up, which is then read once. Until then nothing reads that file, and a signal ends `record` with 0.
- `record` opens each pipe once as a writer, and writes nothing, so that it can tell later whether anyone holds it. If it has no permission to, a removed pipe that no feed ever opened is logged, but doesn't stop its feed.
- Once a regular file has been opened, any change to it stops its feed: growing, being written anew or touched, being removed or giving way to a pipe. It's looked at four times a second, and last after the closing repair. If there are only such files, `record` ends when they do.
- After a signal, the recorder reads its pipes, or the files in their place, for 200 ms or 1 MB more, and stores that too. What a feed writes after that last read is lost, and it gets a broken pipe once the pipe has closed.

### Failures while recording
- A failure in the opening repair ends `record`. After that, a failure stops just its feed, and the log says so once. The closing repair is still tried.
- A new pipe doesn't start a stopped feed again. What arrives in it is thrown away too.
- If a block can't be written, those that arrived before it are still stored. The exception is one that arrived along with it, out of order, and lies beyond both that block and the track's end.
- A track is copied only when a sync fails while late blocks or a repair's zeros fill a gap before its last sound. The command makes the copy before it exits, while the other feeds go on, and it takes the time and the room of the whole track. One that the disk has no room for fails without being begun. A signal gives one that's under way 60 seconds, and then ends `record` as a kill would.
- The log first asks the operator to make that copy if this one doesn't finish, and then says whether it did. `record` waits at most 1.5 seconds for the request to be written, so with a stuck log, a kill during the copy leaves no request. If nobody makes the copy, a block that's then sent into the gap verifies while it's in memory, and may be lost afterward. `clips` and `recover` then report it, and no other sound is harmed.

### The log
- `record` never waits for its log to store anything, to obey a signal or to level the tracks, even if the log's reader has gone. Once a line has been dropped, so are the next, until the reader has caught up. Then one says `log: dropped N lines that couldn't be written in time`. Lines about a stopped feed, a lost pipe, a file in a pipe's place, a track's copy, or how `record` started and ended are never dropped for lack of room.
- Before it exits, `record` gives its log 1.5 seconds to catch up, and then as long again for just those lines and the count of the rest. What's still unwritten is lost, and doesn't change the exit code.

### Repairs
- A block is verified whole or not at all, so one torn sample turns its whole block into silence.
- Sound that has rotted on the disk can only be sent again after a `recover`. Until then, `record` refuses a good copy as a repeat.
- A block that can't be read never becomes silence, since the fault may pass. It makes `recover` and `clips` fail for every language, until the track is replaced with a copy that can be read.
- Only `--end-at` moves the restart point back. It's refused if any language has verified sound in that block or a later one, or a ball ends after that block's start, even if that sound or marker was a mistake. Sound that no longer verifies and damaged markers don't count.
- An `--end-at` that's stopped partway may have shortened only some tracks. A plain `recover` or a `record` then levels them all to the longest ledger.

### Exports
- `NAME@N` and ranges count the rows in the table's order, and a range runs backward if its last row is above its first. A damaged marker has no row, so it isn't counted.
- If a ball is named `x@1`, the first of several rows named `x` is `x@01`. If one is named `a..b`, the pick `a..b@2` is that name's second row if there is one, and otherwise a range. The range can always be written `a@1..b@2`.
- A run of zeros in a reel gets one line of the sheet, even if it goes on from one clip or pick into the next.
- `export` only opens the languages that it exports, and only reads a block if the reel has part of it and the ledger calls it sound. So no other block that can't be read makes it fail.
- OUT is refused if it's a file, or if another export is writing to it. Missing folders above it are made.
- The disk needs room for every file at its full length, silence included. If it can't say how much room it has, the export goes ahead.
- An export fails even if only printing the sheet does, as when `head` hangs up early. One that fails once it has begun to write leaves OUT there, empty. If it can't remove a file, it logs that, and if that file is cues.txt, the reels stay with it.
