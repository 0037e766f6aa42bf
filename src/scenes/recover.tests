// What `recover` repairs after a crash or damage, and what it and `clips` report.
import server/scenarios {
  CommandResult, main_host, power_loss, read_file, read_file_bytes, run_command, write_file,
}
import ../main { on_empty_disk }
import ../markers
import ./full_size {
  copy_track_if_owed, feed_letters, full_size, letters_heard, with_full_size_match,
}
import ./matches {
  expect_in_step, feed_blocks, ledger_of, samples_of, set_feed, stream, with_match,
}

with scenarios

test "recover gives the restart point, and declares each track's silence" {
  on_empty_disk(() => {
    _ = run_command("init m en hi --block-samples 2 --max-hours 1")
    expect run_command("recover m").stdout == """
      restart at block 0 (sample 0)
      en: no silence
      hi: no silence

      ball  start  end  en  hi

      """
    expect run_command("recover m --restart-at 3").stdout == """
      restart at block 3 (sample 6)
      en: silence in blocks 0-2
      hi: silence in blocks 0-2

      ball  start  end  en  hi

      """
  })
}

test "after a crash, each ball is complete in just the languages that have all of it" {
  with_match(() => {
    set_feed("en", stream([(0, "aaaa"), (1, "bbbb"), (2, "cccc"), (3, "dddd")]))
    set_feed("hi", stream([(0, "AAAA"), (1, "BBBB"), (2, "CCCC"), (3, "DDDD")]))
    set_feed("markers", "0.2 3 6\n0.1 0 4\n0.3 7 9\n")
    _ = run_command("record m")

    // Hindi ends partway through a block, under a header and a ledger that promise more.
    hindi = read_file_bytes("m/hi.wav") else panic("init makes every track")
    write_file("m/hi.wav", hindi[..4096 + 10])

    balls = """
      ball  start  end  en        hi
      0.1   0      4    complete  complete
      0.2   3      6    complete  -
      0.3   7      9    -         -

      """
    expect run_command("clips m") == CommandResult { stdout: balls }
    expect samples_of("hi") == "AAAABBBBCC"

    expect run_command("recover m --restart-at 6") == CommandResult {
      stdout: """
        restart at block 6 (sample 12)
        en: silence in blocks 4-5
        hi: silence in blocks 2-5

        {balls}
        """,
      stderr: """
        "hi": blocks 2-3 no longer verified
        "hi": set aside block 2 in m/unverified/hi.2.raw

        """,
    }

    expect samples_of("en") == "aaaabbbbccccdddd........"
    expect samples_of("hi") == "AAAABBBB................"
    expect run_command("clips m") == CommandResult { stdout: balls }

    // The feed sends one of the lost blocks again.
    set_feed("hi", stream([(2, "CCCC")]))
    _ = run_command("record m")
    expect run_command("clips m").stdout.contains("0.2   3      6    complete  complete\n")
  })
}

test "sound that rots on the disk is never called complete" {
  with_match(() => {
    feed_blocks([0], [0])
    set_feed("markers", "0.1 0 2\n")
    _ = run_command("record m")
    main_host().edit_disk(disk => { disk.files["m/hi.wav"][4096] = 'X' })
    _ = run_command("record m")
    expect run_command(each("clips m", "recover m")).stdout.ends_with("2    complete  -\n")
  })
}

test "record leaves rot under its old entry, and the block can be sent again after recover" {
  with_match(() => {
    feed_blocks([0, 2], [0])
    _ = run_command("record m")
    main_host().edit_disk(disk => {
      for block in [0, 1] { disk.files["m/en.wav"][4096 + block * 4] = 'X' }
    })

    feed_blocks([0], [])
    expect run_command("record m").stderr.contains("refused block 0: already recorded")
    expect samples_of("en") == "Xn:0X...en:2" and ledger_of("en") == "#.#"

    expect run_command("recover m").exit_code == 0
    expect samples_of("en") == "........en:2" and ledger_of("en") == "..#"

    expect run_command("record m").exit_code == 0
    expect samples_of("en") == "en:0....en:2" and ledger_of("en") == "#.#"
  })
}

test "whatever fails during recovery, running it again gives the same match" {
  set_time_limit(300s)
  with_match(() => {
    feed_blocks([0, 1, 2, 3], [0, 1, 2])
    set_feed("markers", "0.1 0 2\n")
    expect run_command("record m").exit_code == 0
    main_host().edit_disk(disk => {
      disk.files["m/en.wav"][4096 + 4] = 'X'
      disk.files["m/en.wav"].extend("torn")
      disk.files["m/hi.wav"].truncate(4096 + 6)
      disk.files["m/markers.txt"].extend("0.2 4")
    })

    outcome = simulate(() => run_command("recover m --restart-at 5"))
    if outcome.exit_code != 0 {
      expect run_command("recover m --restart-at 5").exit_code == 0
    }

    power_loss()
    expect_in_step()
    expect ledger_of("en") == "#.##." and ledger_of("hi") == "#...."
    expect read_file("m/markers.txt")
      == markers.encode([markers.Marker { ball: "0.1", start: 0, end: 2 }])
    for (name, bytes) in [
      ("en.1", "Xn:1"),
      ("en.4", "torn"),
      ("hi.1", "hi"),
      ("markers", "0.2 4\n"),
    ] {
      expect read_file("m/unverified/{name}.raw") == bytes
    }
  })
}

test "whatever fails while recovery silences full-size blocks, they end up as declared zeros" {
  set_time_limit(300s)
  with_full_size_match(() => {
    feed_letters("ab .e")
    expect run_command("record m").exit_code == 0

    (damaged, letters, marks) = each(
      (1, "a...e", "#..##"),  // sound
      (2, "ab..e", "##.##"),  // declared silence
      (3, "ab..e", "##..#"),  // zeros that the feed sent
      (4, "ab...", "##.#."),  // the last sound
    )
    at = 4096 + damaged * full_size + full_size / 2
    main_host().edit_disk(disk => { disk.files["m/en.wav"][at] = 'X' })

    outcome = simulate(() => run_command("recover m"))
    if outcome.exit_code != 0 { expect run_command("recover m").exit_code == 0 }

    power_loss()
    expect letters_heard() == letters and ledger_of("en") == marks
  })
}

// Leaves the track as if the recorder had been killed just as it was about to fill a gap.
fn record_with_withdrawn_gap() {
  feed_letters("a c")
  expect run_command("record m").exit_code == 0
  entries = read_file("m/en.ledger") else panic("init makes every ledger")
  write_file("m/en.ledger", entries.replace("silence", "unknown"))
}

test "whatever fails while a gap is repaired, a block that's then sent into it is kept" {
  set_time_limit(300s)
  with_full_size_match(() => {
    record_with_withdrawn_gap()
    copy_track_if_owed(simulate(() => run_command("recover m")))

    feed_letters(" b")
    expect run_command("record m").exit_code == 0
    power_loss()
    expect letters_heard() == "abc" and ledger_of("en") == "###"
  })
}

// Here nobody makes the copy. The next run can't tell that it's owed (see NOTES.md).
test "a kill right after a failed sync can still lose that block, and the loss is then reported" {
  with_full_size_match(() => {
    record_with_withdrawn_gap()
    faults = "error(Disk.sync_yielding, 5, failed(other)), crash(Disk.open, 7), "
      + "late_power_loss(after_failed_sync, 1)"
    outcome = simulate(replay: faults, () => run_command("recover m"))
    expect outcome.stderr.contains("replace the track with a copy")

    feed_letters(" b")
    set_feed("markers", "0.1 4800 9600\n")
    expect run_command("record m").exit_code == 0
    power_loss()
    expect run_command("clips m").stdout.ends_with("9600  -\n")
    expect run_command("recover m").stderr.contains("block 1 no longer verified")
    expect letters_heard() == "a.c" and ledger_of("en") == "#.#"
  })
}
