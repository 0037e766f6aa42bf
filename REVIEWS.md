# Reviews

## 2027-01-08, of 73d0906
One bug was found. Everything below was seen with the built program.

### Bug: a running recorder records from, and repairs, another match that takes its folder's name
**Right answer.** A recorder only touches the match that it locked. If that match is no longer at DIR,
it may go on with it, or stop and say so. NOTES.md says that good sound is never cut (rule 2), that
only one recorder or recovery changes a match at a time (rule 7), and that a position is one moment of
the match (rule 1). The old recorder exits with 0 in all three cases.

**a. It cuts the new match's verified sound.** The operator starts again with the right format, and
only later stops the first recorder.

```sh
instep init m en
instep record m & old=$!
sleep 1; rm -r m
instep init m en --channels 2
instep record m & new=$!
sleep 1
head -c 1920000 /dev/urandom | instep number m --first-block 0 > m/pipes/en
printf '0.1 0 240000\n0.2 240000 480000\n' > m/pipes/markers
sleep 1; kill $new; wait $new; instep clips m  # both balls are complete
kill $old; wait $old; instep recover m
```

Both balls should still be complete. But the old recorder cut en.wav in half as it stopped, and put the
rest in unverified/en.100.raw. `recover` says `en: silence in blocks 50-99`, and 0.2 is `-`.

**b. It stores the new match's sound in the old match, and calls it complete.** Run `init m en` and
`record m`. A feed sends blocks 0-9 and keeps its pipe open. Run `mv m day1` and `init m en`, and let
that feed hang up.
- Send the new match's blocks 0-19 to m/pipes/en. Blocks 10-19 end up in day1/en.wav, and the old
  match's ball `0.2 48000 96000` is called complete, with another match's commentary in it.
- With a second `record m` running, the two share the pipe. Of 100 blocks sent 20 ms apart, the new
  match got 67, day1 got 24, and 9 were refused as repeats and lost. Both recorders exited with 0, and
  the new one logged nothing about it.

**c. It stops the new match's recorder.** Run `init day1 en`, `init day2 en`, `ln -s day1 m` and
`record m`. Then run `ln -sfn day2 m` and a second `record m`, and send it blocks 0-9. SIGTERM the
first recorder, and send blocks 10-29. They should be stored. But the first recorder has repaired day2
while the second held its lock. The second says `en: stopped: "m/en.ledger": no such file or folder`
and exits with 1, and day2 ends at block 10. `mv` and `init` in place of the link do the same.

### For the owner to decide
These follow from what README.md or NOTES.md says, but could hurt a user.
1. **`record` erases samples that `recover` would save.** Run `recover --restart-at 100`, record blocks
   0-29, and put back the ledger from before them, as a backup taken during play could. `recover` saves
   the 30 blocks in unverified/. `record` erases them with no copy and no line in the log. Should it
   save them too? If not, README.md could say to run `recover` first on a restored match.
2. **One stray block makes a match long for good.** After blocks 0-9 and one numbered 1,200,000, every
   track is 11.5 GB, and `--end-at 10` is refused. A feed that's restarted at the mistyped number does
   the same. This is the first open question in NOTES.md.
3. **A pipe that's replaced while it has no writer is never noticed.** After `rm` and `mkfifo` of
   pipes/hi, its feed blocks on opening it. Nothing is logged, and `record` exits with 0.
4. **Removing a mistyped marker's line is only safe while nothing records.** NOTES.md suggests the edit
   without saying so. After `sed -i` during play, the next marker stops the markers, and it and all
   later ones are lost. That's logged, but as `no such file or folder`. After an edit in place, the
   removed marker is dropped without a word if it's sent again.
5. **An `--end-at` that fails can still change the match,** though the ticket says "changes nothing".
   With files limited to under 1 MB, `--end-at 1000` on a match of 10 blocks exits with 1, and leaves
   en's ledger at 1,000 lines. A plain `recover` then makes every track that long. No sound is lost, and
   `--end-at 10` takes it back.
6. **A good copy of a damaged block is refused** as `already recorded`, until a `recover`.
7. **An unfinished marker joins the next writer's,** so `14.` and `14.3 0 10` saved the ball `14.14.3`.

### Also tried, with nothing wrong
- 277 random matches against a separate model, each recorded and damaged three times: 16 to 32 bits,
  one to three channels, torn, repeated and unordered packets, samples that spell `BLOK`, flipped bytes,
  and tracks cut short or added to. It compared the tracks, the table of balls and unverified/ after
  each repair, 569 of them by `--end-at`, and checked 828 refused ends and 765 exports.
- `--end-at` killed at 53 moments and run again, at the longest plain WAV, at 0, past `--max-hours`, and
  with wrong command lines.
- A track, a ledger or markers.txt replaced while recording, and a track removed, each of which stops
  just that feed. A track cut short while recording, and `recover` beside a recorder.
- A track that's a link out of the folder, which is refused. OUT through a link and inside the match.
  `number` piped into itself, and fed slowly. `nohup`.
- Ball names in other scripts, with `..`, `@` or a dash, of 4,091 bytes, and 600 rows with one name.
- 300 languages, blocks of 32 MB, and 200,000 markers, for which `clips` and `export` took a second at
  most.

Real power cuts and failing disks weren't tried.
