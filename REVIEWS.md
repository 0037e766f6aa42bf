# Reviews
Both bugs below have since been fixed, as have point 3 of the first review, and points 1 and 6 of the
second.

## 2027-01-08, of 73d0906
One bug was found. Everything below was seen with the built program.

### Bug: a running recorder records from, and repairs, another match that takes its folder's name
**Right answer.** A recorder only touches the match that it locked. If that match is no longer at DIR,
it may go on with it, or stop and say so. NOTES.md says that good sound is never cut (rule 2), that
only one recorder or recovery changes a match at a time (rule 7), and that a position is one moment of
the match (rule 1). The old recorder exits with 0 in all three cases.

**a. It cuts the new match's verified sound.** The operator starts again with the right format, and
only later stops the first recorder.

```sh
instep init m en
instep record m & old=$!
sleep 1; rm -r m
instep init m en --channels 2
instep record m & new=$!
sleep 1
head -c 1920000 /dev/urandom | instep number m --first-block 0 > m/pipes/en
printf '0.1 0 240000\n0.2 240000 480000\n' > m/pipes/markers
sleep 1; kill $new; wait $new; instep clips m  # both balls are complete
kill $old; wait $old; instep recover m
```

Both balls should still be complete. But the old recorder cut en.wav in half as it stopped, and put the
rest in unverified/en.100.raw. `recover` says `en: silence in blocks 50-99`, and 0.2 is `-`.

**b. It stores the new match's sound in the old match, and calls it complete.** Run `init m en` and
`record m`. A feed sends blocks 0-9 and keeps its pipe open. Run `mv m day1` and `init m en`, and let
that feed hang up.
- Send the new match's blocks 0-19 to m/pipes/en. Blocks 10-19 end up in day1/en.wav, and the old
  match's ball `0.2 48000 96000` is called complete, with another match's commentary in it.
- With a second `record m` running, the two share the pipe. Of 100 blocks sent 20 ms apart, the new
  match got 67, day1 got 24, and 9 were refused as repeats and lost. Both recorders exited with 0, and
  the new one logged nothing about it.

**c. It stops the new match's recorder.** Run `init day1 en`, `init day2 en`, `ln -s day1 m` and
`record m`. Then run `ln -sfn day2 m` and a second `record m`, and send it blocks 0-9. SIGTERM the
first recorder, and send blocks 10-29. They should be stored. But the first recorder has repaired day2
while the second held its lock. The second says `en: stopped: "m/en.ledger": no such file or folder`
and exits with 1, and day2 ends at block 10. `mv` and `init` in place of the link do the same.

### For the owner to decide
These follow from what README.md or NOTES.md says, but could hurt a user.
1. **`record` erases samples that `recover` would save.** Run `recover --restart-at 100`, record blocks
   0-29, and put back the ledger from before them, as a backup taken during play could. `recover` saves
   the 30 blocks in unverified/. `record` erases them with no copy and no line in the log. Should it
   save them too? If not, README.md could say to run `recover` first on a restored match.
2. **One stray block makes a match long for good.** After blocks 0-9 and one numbered 1,200,000, every
   track is 11.5 GB, and `--end-at 10` is refused. A feed that's restarted at the mistyped number does
   the same. This is the first open question in NOTES.md.
3. **A pipe that's replaced while it has no writer is never noticed.** After `rm` and `mkfifo` of
   pipes/hi, its feed blocks on opening it. Nothing is logged, and `record` exits with 0.
4. **Removing a mistyped marker's line is only safe while nothing records.** NOTES.md suggests the edit
   without saying so. After `sed -i` during play, the next marker stops the markers, and it and all
   later ones are lost. That's logged, but as `no such file or folder`. After an edit in place, the
   removed marker is dropped without a word if it's sent again.
5. **An `--end-at` that fails can still change the match,** though the ticket says "changes nothing".
   With files limited to under 1 MB, `--end-at 1000` on a match of 10 blocks exits with 1, and leaves
   en's ledger at 1,000 lines. A plain `recover` then makes every track that long. No sound is lost, and
   `--end-at 10` takes it back.
6. **A good copy of a damaged block is refused** as `already recorded`, until a `recover`.
7. **An unfinished marker joins the next writer's,** so `14.` and `14.3 0 10` saved the ball `14.14.3`.

### Also tried, with nothing wrong
- 277 random matches against a separate model, each recorded and damaged three times: 16 to 32 bits,
  one to three channels, torn, repeated and unordered packets, samples that spell `BLOK`, flipped bytes,
  and tracks cut short or added to. It compared the tracks, the table of balls and unverified/ after
  each repair, 569 of them by `--end-at`, and checked 828 refused ends and 765 exports.
- `--end-at` killed at 53 moments and run again, at the longest plain WAV, at 0, past `--max-hours`, and
  with wrong command lines.
- A track, a ledger or markers.txt replaced while recording, and a track removed, each of which stops
  just that feed. A track cut short while recording, and `recover` beside a recorder.
- A track that's a link out of the folder, which is refused. OUT through a link and inside the match.
  `number` piped into itself, and fed slowly. `nohup`.
- Ball names in other scripts, with `..`, `@` or a dash, of 4,091 bytes, and 600 rows with one name.
- 300 languages, blocks of 32 MB, and 200,000 markers, for which `clips` and `export` took a second at
  most.

Real power cuts and failing disks weren't tried.

## 2027-01-08, of a9b8700
One more bug was found. The code hasn't changed since the review above, so that bug is still open too.
Everything below was seen with the release build.

### Bug: on a slow disk, a feed that opens its pipe for each block falls far behind, and loses sound at SIGTERM
**Input.** One language sends 20 seconds of sound in real time, with a new writer for each block. strace
stands in for a disk whose syncs take half a second.

```sh
instep init m en
strace -D -f -o /dev/null -e trace=fsync,fdatasync -e inject=fsync,fdatasync:delay_enter=500ms \
  instep record m & recorder=$!
sleep 5
for n in $(seq 0 199); do
  head -c 9600 /dev/urandom | instep number m --first-block $n > m/pipes/en; sleep 0.1
done
echo '0.1 720000 960000' > m/pipes/markers
sleep 1; kill $recorder; wait $recorder; instep recover m
```

**Right answer.** All 200 blocks are stored, and 0.1 is complete. Every write to the pipe succeeded
before the signal. README.md says that writers may come and go, and NOTES.md that after a signal only
what's written after the last read is lost. It gives the 60-second limit only for a track's copy. With
the pipe held open by `exec 9> m/pipes/en`, the same loop on the same disk is all stored, and `record`
exits with 0 in 4 seconds.

**What it did.** It logged nothing while it fell behind. A minute after the signal it printed `stopped:
the grace period after a signal ran out` and a stack dump, and died with 143, without its closing
repair. Then `recover` said `en: silence in blocks 86-199`, and 0.1 was `-`. Those blocks weren't in
unverified/. A second run lost blocks 85-199, of which only 85 was set aside.

| Each sync takes | Ended by | A writer for each block | The pipe held open |
|-|-|-|-|
| 100 ms | SIGKILL | Blocks 108-199 are lost | Nothing is lost |
| 100 ms | SIGTERM | Nothing is lost, but it takes 17 s to stop | |
| 300 ms | SIGTERM | Nothing is lost, but it takes 50 s | |
| 400 ms | SIGTERM | Blocks 149-199 are silence, 14 of them set aside | Nothing is lost, in 3 s |

With six such feeds at 500 ms, three languages lost 7, 82 and 113 blocks. It takes both that kind of feed
and syncs that stay slow. It was only seen with strace's delay: heavy writes beside the recorder, on a
fast disk, didn't bring it on.

### For the owner to decide
These could hurt a user, and aren't among the seven above.
1. **Restarting `record` may not bring a feed back,** though README.md says to. If pipes/hi was removed
   and the feed is started first, its `> m/pipes/hi` makes a regular file. The new `record` reads that
   once, and records no more of hi. It logs nothing about that, and exits with 0. Should it say so?
2. **A repair drops a lost block's checksum for good.** Cut en.wav short, as a copy that's still under
   way would be, run `recover`, and then put the whole track back. Its sound no longer verifies, and the
   next `recover` moves it to unverified/. Should the old ledger be kept there too?
3. **An empty ledger silences its whole track.** NOTES.md says to put an empty file in place of a missing
   one, without saying that `record` then moves all of that language to unverified/. If the repair fails
   after that, each new try saves another full copy. Three tries left three.
4. **A far marker can keep `record` from starting,** where files can't be that large. With files limited
   to 4 GiB, the marker `0.1 0 4800000000` is saved, and every later `record` fails with `it's too
   large`. `--end-at` refuses to cut the ball. Removing its line isn't enough, and the message names
   neither step: it takes that and then `--end-at`.
5. **Repairing a copy made with hard links cuts the original.** After `cp -al m b`, record 90 more blocks
   in m, and run `recover b`. m's track loses them to b/unverified/, and its ball turns to `-`.
6. **One slow write holds up every feed.** While a write to hi.wav took 5 seconds, the other five
   writers were blocked for over 4, which a live source may not survive. A slow sync held up no other.
7. **A repeated option is taken at its last value,** so `--languages hi --languages en` exports only en,
   and exits with 0.

### Also tried, with nothing wrong
- 1,748 runs of `recover`, `clips` and `export` with real system calls made to fail, once or from then
  on. Each gave the right files or exited with 1, and a second `recover` then gave the right ones. An
  export only left files when it couldn't remove them, and logged that.
- Every command that reads sound, with the files wholly or partly out of the page cache.
- SIGTERM amid writers that come and go, 120 times, and with full 1 MB pipes, a stalled write, a far
  block or 300 languages. All that was written before the signal was stored.
- A failed sync, a failed write, a file that's too large and a pipe that's a link out of the folder,
  each with a log that's read, stuck or gone. The log as a socket, a terminal, a shared file and
  /dev/full, and closed standard streams.
- 180,000 writers in a row, with one language sent backward, beside `clips` and `export`. No descriptors
  or memory leaked, and every ball was complete.
- Blocks of 256 MB, and the last blocks of a match of 198,000,000. Markers with CRLF, tabs, joiners and
  huge numbers, picks such as `help`, `-1` and `0.1@0`, and folder names that aren't UTF-8.

Real power cuts, failing disks and other file systems weren't tried.
