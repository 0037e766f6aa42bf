# Notes

## Rules that must always hold
1. The same sample position is the same match moment in every language.
2. Good sound is never cut or written over, whatever happens to another track.
3. A clip is called complete only if all of it is verified sound, and every such clip is called complete.
4. After either repair, every track is as long as the others and has a true header, no marker points past the end, and each block is entered as sound or as silence.
   - After `recover`, whatever isn't verified sound is declared silence, and all zeros, whatever had damaged it.
   - After the repair that `record` makes as it starts and stops, the same holds for all that a crash or a failed write can leave. It doesn't read a whole block that's entered as sound, or one that's declared silence. If a bad disk or another program has changed one, it keeps its entry until `recover`, though damaged sound is never called complete.
5. A ball whose marker was saved is always listed, unless a bad disk or another program damages its line, which is logged.
6. A crash during recovery does no harm: running the same command again gives the same tracks.
7. Only one recorder or recovery changes a match at a time.
8. One feed's failure, or an unread log, never costs another feed a block or a marker.
9. A stopped language keeps its verified sound, and nothing that was thrown away is called complete.
10. `record` never exits with 0 after a feed has stopped.
11. An export's files are equally long, and the same position is the same match moment in each.
12. Every exported sample is either verified sound or a zero that the sheet declares, even if the track changes meanwhile.
13. An exported file named LANGUAGE.wav holds no inserted silence.
14. An export changes none of the match's files, never leaves an unfinished file under a finished one's name, and saves cues.txt last.
15. A command never changes, or takes blocks from, a match that it didn't lock. `clips` and `export` take no lock, and only read the match that they first opened.
16. One feed's slow file never holds up another feed.

## Other rules
- The feeds keep the time. They number their blocks from one shared clock, and the recorder never looks at its own. So it can't tell if a wrong number puts a block at the wrong moment.
- A ball's marker gives both ends of its clip, so a lost marker changes no other clip.
- The restart point is the furthest block that any ledger or marker reaches, or later if `--restart-at` says so. With `--end-at`, it's exactly that block.
- `record` doesn't check every sample before it starts. So sound that has rotted on the disk can only be sent again after a `recover`, and until then a good copy is refused as a repeat.
- A block that can't be read never becomes silence, since the fault may pass. It makes `recover` and `clips` fail for every language, until the track is replaced with a copy that can be read.
- A marker's line has no checksum in the pipe, so that `echo` can send it, and is only safe if it's sent in one write. If a scorer dies partway through one, and the next opens the pipe before the recorder has seen it close, their bytes join. That marker is then refused, or saved wrongly, as when `14.` and `14.3` make the ball `14.14.3`.
- Blocks may arrive in any order. The first one for each number is kept, and a repeat is logged and refused.
- Zeros that a feed sent are sound. Only zeros that the program inserted are silence.
- A block is verified whole or not at all, so one torn sample turns its whole block into silence.
- Bytes in a pipe that aren't a packet are logged and skipped, up to the next packet.
- `number` leaves out a last block that isn't full, and says so. Padding it would hide silence.
- A block or a marker past `--max-hours`, a week by default, is logged and refused.
- A marker may come before its sound. It stays listed even if the sound never comes.
- Only `--end-at` moves the restart point back. Otherwise a mistaken marker or `--restart-at` leaves a long silence, which later blocks can still fill.
- `--end-at` is refused, and changes nothing, if any language has verified sound in that block or a later one, or a ball ends after that block's start. The message gives the earliest end that would do, and the sound or the ball that reaches it. Sound that no longer verifies and damaged markers don't count, and go to unverified/ even from past the new end.
- So sound that was recorded after a mistyped restart point, with block numbers to match, keeps the match long. So does a mistyped marker, until the operator removes its line from markers.txt.
- An `--end-at` that a crash or a failing disk stops partway may have shortened only some tracks. Running it again finishes the job. A plain `recover` or a `record` would level them all to the longest ledger instead.
- The same marker twice counts once. The same ball at other positions, as after a wide, is another row. Rows are in the order of their starts.
- A marker's line needs its newline, and with that can be 4,096 bytes long. Any other is logged and refused.
- While recording, a track whose feed is idle is shorter than the others, until its next block or the next recovery.
- Once recording has begun, a failure of a language's pipe, track or ledger stops only that language, and one of the markers' pipe or file only the markers. The log says so once, straight away, as in `hi: stopped: REASON`. A failure in the opening repair ends `record`.
- If DIR stops leading to the match that `record` locked, each feed stops within a quarter of a second or so, even if a writer holds its pipe. `record` levels that match wherever it now is, and exits with 1. `recover`, `init` and `export` finish in the folder that they opened.
- A link in the match is followed if it stays inside. Apart from the pipes' links, it's looked up once, as the command starts.
- A pipe's name is looked at four times a second, and after each hang-up. If it has been removed or replaced, the log says `hi: its pipe was removed or replaced`. A new pipe is recorded at once, even while a writer holds the old one.
- If no pipe has the name, the feed stops as soon as the old one has no writer. All that came through it is stored before the log says so. The exception is a regular file that's there when the old pipe's writer hangs up, which is read once. Until then nothing reads that file.
- `record` opens each pipe once as a writer, and writes nothing, so that it can tell later whether anyone holds it. If it has no permission to, a removed pipe that no feed ever opened is logged, but doesn't stop its feed.
- While a feed's files are slow, 16 MB of what it sends can wait in memory. Past that, its own writer has to wait, and no other.
- A stopped feed stores nothing more until the next `record`. What arrives in its pipe, or in a new pipe that's put in its place, is read and thrown away.
- `record` also ends once every language has stopped. If any feed stopped, it tries its usual repair, then says `instep: feeds that failed: hi, markers`, and exits with 1.
- If a block can't be written, those that arrived before it are still stored. The exception is one that arrived along with it, out of order, and lies beyond both that block and the track's end.
- If a sync fails while late blocks or a repair's zeros fill a gap before a track's last sound, the command replaces that track with a copy before it exits, since the disk might otherwise lose what's sent there again. That takes the time and the room of the whole track, and the other feeds go on meanwhile. The log first asks the operator to make the copy if this one doesn't finish, and then says whether it did. In `record`, the copy waits at most 1.5 seconds for that request to be written, so with a stuck log, a kill during the copy leaves no request.
- A copy that the disk has no room for fails without being begun. A signal gives a copy that's under way 60 seconds to finish, and then ends `record` as a kill would.
- Only a failed sync costs that copy, and a plain crash doesn't. If the copy fails or is killed, and the operator doesn't make it, a block that's then sent into the gap verifies while it's in memory, and may be lost afterward. `clips` and `recover` then report it, and no other sound is harmed.
- `record` never waits for its log to store anything, to obey a signal or to level the tracks, even if the log's reader has gone. About 1 MB of lines can wait. Past that, lines are dropped until the reader has caught up, and then one says `log: dropped N lines that couldn't be written in time`.
- Lines about a stopped feed, a lost pipe, a file in a pipe's place, a track's copy, or how `record` started and ended are never dropped for lack of room.
- Before it exits, `record` gives its log 1.5 seconds to catch up, and then as long again for just those lines and the count of the rest. What's still unwritten is lost, even a line about a stopped feed, and doesn't change the exit code.
- After a signal, the recorder reads its pipes, or the files in their place, for 200 ms or 1 MB more, and stores that too. What a feed writes after that last read is lost, and it gets a broken pipe once the pipe has closed.
- A regular file in place of a pipe is read once. If there are only such files, `record` ends when they do.
- Once such a file has been opened, any change to it stops its feed: growing, being written anew or touched, being removed or giving way to a pipe. It's looked at four times a second, and last after the closing repair.
- No crash removes a file, so a missing track, ledger or markers.txt is an error. To go on without one, put an empty file there.
- A match.json without a `format_checksum` is believed as it is.
- `init` only uses a folder that's missing or empty.
- `init` refuses, and creates nothing, if the number of languages times the whole blocks in `--max-hours` is over 200,000,000. It gives the largest `--max-hours` that fits, or if none does, says to raise `--block-samples`. A larger match that already exists still opens.
- Rows with the same start are in the order in which their markers were saved. `NAME@N` and ranges count rows in that order, and a range runs backward if its last row is above its first. A damaged marker has no row, so it isn't counted.
- If a ball is named `x@1`, that pick means it. The first of several rows named `x` is then `x@01`.
- A run of zeros in a reel gets one line of the sheet, even if it goes on from one clip or pick into the next.
- `export` only opens the languages that it exports, and only reads a block if the reel has part of it and the ledger calls it sound. So no other block that can't be read makes it fail.
- OUT is also in use if it's a file, or if another export is writing to it. Missing folders above it are made. An export that fails once it has begun to write leaves OUT there, empty.
- If a failed export can't remove a file, it logs that. If that file is cues.txt, the reels stay with it.
- The disk needs room for every file at its full length, silence included. If it can't say how much room it has, the export goes ahead.
- If a ball is named `a..b`, the pick `a..b@2` is that name's second row if there is one, and otherwise a range. The range can always be written `a@1..b@2`.
- An export fails, and removes its files, even if only printing the sheet fails, as when `head` hangs up early.
- `export` doesn't clear up after one that was killed. The operator removes its `.part` files.
