// `recover --end-at` takes back a restart point.
import server/scenarios {
  CommandResult, main_host, power_loss, read_file, read_file_bytes, run_command, write_file,
}
import ../main { on_empty_disk }
import ./full_size { feed_letters, full_size, letters_heard, with_full_size_match }
import ./machine { files_in, refusal }
import ./matches {
  expect_in_step, feed_blocks, ledger_of, read_once_lines, samples_of, set_feed, with_match,
  write_lettered_settings, write_track,
}

with scenarios

const short_english = "EaEbEcEdEeEfEgEhEiEjEkElEmEnEoEpEqErEsEt"
const short_hindi = "HaHbHcHdHeHfHgHhHiHjHkHl"

// A block is 8 bytes. English has five of them, Hindi three, and the last ball ends in block 4.
fn with_short_match(scene: fn()) {
  on_empty_disk(() => {
    write_lettered_settings()
    write_track("en", short_english, "3deabc08 9cf24bbd b91d4547 05b2a296 ef7448d7")
    write_track("hi", short_hindi, "5db51c97 fcadeb22 d942e5d8")
    write_file("m/markers.txt", "0.1 0 6 4a8f74c9\n0.2 10 19 d1ebb598\n")
    scene()
  })
}

// Checks that the short match is this long, with these samples and then only declared silence.
fn expect_length(blocks: Int, hindi: Str = short_hindi, hindi_marks: Str = "###") {
  for (language, samples, marks) in [("en", short_english, "#####"), ("hi", hindi, hindi_marks)] {
    expect samples_of(language) == samples.pad_end(blocks * 8, '.')
    expect ledger_of(language) == marks.pad_end(blocks, '.')
    track = read_file_bytes("m/{language}.wav") else panic("the match has every track")
    expect track.starts_with("RIFF") and track.le32(4) == 4088 + blocks * 8
    expect track.le32(4092) == blocks * 8
  }
}

test "--end-at takes back a mistyped restart point, and the match can grow again" {
  with_short_match(() => {
    balls = """
      ball  start  end  en        hi
      0.1   0      6    complete  complete
      0.2   10     19   complete  -

      """
    for (options, blocks, english, hindi) in [
      ("--restart-at 90", 90, "silence in blocks 5-89", "3-89"),
      ("--end-at 9", 9, "silence in blocks 5-8", "3-8"),
      ("", 9, "silence in blocks 5-8", "3-8"),
      ("--end-at 5", 5, "no silence", "3-4"),
      ("--end-at 7", 7, "silence in blocks 5-6", "3-6"),
    ] {
      expect run_command("recover m {options}") == CommandResult {
        stdout: """
          restart at block {blocks} (sample {blocks * 4})
          en: {english}
          hi: silence in blocks {hindi}

          {balls}
          """,
      }

      expect_length(blocks)
    }

    match_files = files_in("m")
    expect run_command("recover m --end-at 6 --restart-at {each(0, 6)}").exit_code == 2
    expect run_command("recover m --end-at 5401") == refusal("the match ends at block 5400")
    expect files_in("m") == match_files
  })
}

test "--end-at makes the usual repair" {
  with_short_match(() => {
    main_host().edit_disk(disk => {
      disk.files["m/hi.wav"][4096 + 10..4096 + 12].fill('?')
      disk.files["m/en.ledger"].extend("silence        \n".repeat(7))
      disk.files["m/hi.ledger"].extend("silence        \n".repeat(9))
    })

    outcome = run_command("recover m --end-at 6")
    expect outcome.exit_code == 0 and outcome.stdout == """
      restart at block 6 (sample 24)
      en: silence in block 5
      hi: silence in block 1
      hi: silence in blocks 3-5

      ball  start  end  en        hi
      0.1   0      6    complete  -
      0.2   10     19   complete  -

      """
    expect_length(6, "HaHbHcHd........HiHjHkHl", "#.#")
    expect read_file("m/unverified/hi.1.raw") == "He??HgHh"
  })
}

test "an --end-at that would cut off sound or a ball names the furthest, and repairs nothing" {
  with_match(() => {
    feed_blocks([0, 1], [0, 3])
    (ball_end, earliest, reason) = each(
      (1, 4, "hi has verified sound in block 3"),
      (8, 4, "hi has verified sound in block 3"),
      (9, 5, "ball 0.2 ends at sample 9"),
      (12, 6, "ball 0.2 ends at sample 12"),
    )
    set_feed("markers", "0.2 0 {ball_end}\n0.1 0 1\n")
    expect run_command("record m").exit_code == 0
    main_host().edit_disk(disk => {
      disk.files["m/en.wav"].extend("torn")
      disk.files["m/markers.txt"].extend("0.3 4")
    })

    match_files = files_in("m")
    for end in 0..earliest {
      expect run_command("recover m --end-at {end}")
        == refusal("the earliest end is block {earliest}: {reason}")
      expect files_in("m") == match_files
    }

    expect run_command("recover m --end-at {earliest}").exit_code == 0
    expect_in_step()
    expect ledger_of("hi") == "#..#".pad_end(earliest, '.')
  })
}

test "record starts from the end that --end-at gave" {
  with_match(() => {
    feed_blocks([0], [1])
    expect run_command("record m").exit_code == 0
    expect run_command("recover m --restart-at 30").exit_code == 0
    expect run_command("recover m --end-at 3").exit_code == 0

    feed_blocks([3], [2, 4])
    expect run_command("record m").stderr
      == "recording from block 3\n{read_once_lines}stopped at block 5\n"
    expect_in_step()
    expect ledger_of("en") == "#..#." and ledger_of("hi") == ".##.#"
  })
}

// Hindi's last sound and some of its silence are damaged, as is a gap in English.
fn with_mistyped_match(scene: fn()) {
  with_match(() => {
    feed_blocks([0, 2], [0, 4])
    set_feed("markers", "0.1 0 2\n")
    expect run_command("record m").exit_code == 0
    expect run_command("recover m --restart-at 8").exit_code == 0
    main_host().edit_disk(disk => {
      disk.files["m/en.wav"][4096 + 4] = 'X'
      disk.files["m/hi.wav"][4096 + 16] = 'Y'
      disk.files["m/hi.wav"][4096 + 28] = 'Z'
    })

    scene()
  })
}

test "whatever fails during --end-at, running it again gives the same match, which lasts" {
  set_time_limit(300s)
  with_mistyped_match(() => {
    end = each(3, 9)
    outcome = simulate(() => run_command("recover m --end-at {end}"))
    if outcome.exit_code != 0 {
      expect run_command("recover m --end-at {end}").exit_code == 0
    }

    power_loss()
    expect_in_step()
    expect ledger_of("en") == "#.#".pad_end(end, '.') and ledger_of("hi") == "#".pad_end(end, '.')
    for (name, bytes) in [("en.1", "X\0\0\0"), ("hi.4", "Yi:4"), ("hi.7", "Z\0\0\0")] {
      expect read_file("m/unverified/{name}.raw") == bytes
    }

    expect run_command("recover m").stdout.starts_with("restart at block {end} ")
  })
}

test "whatever fails during --end-at, a plain repair after it levels the tracks and loses no sound" {
  set_time_limit(300s)
  with_mistyped_match(() => {
    outcome = simulate(() => run_command("recover m --end-at 3"))
    expect run_command("recover m").exit_code == 0
    power_loss()
    expect_in_step()

    length = ledger_of("en").size
    expect length == 3 or (length == 8 and outcome.exit_code != 0)
    expect ledger_of("en") == "#.#".pad_end(length, '.')
    expect ledger_of("hi") == "#".pad_end(length, '.')
  })
}

test "whatever fails while --end-at cuts off full-size blocks, the track can grow again" {
  set_time_limit(300s)
  with_full_size_match(() => {
    feed_letters("a.  e")
    expect run_command("record m").exit_code == 0
    expect run_command("recover m --restart-at 7").exit_code == 0
    main_host().edit_disk(disk => { disk.files["m/en.wav"][4096 + 4 * full_size] = 'X' })

    outcome = simulate(() => run_command("recover m --end-at 3"))
    if outcome.exit_code != 0 { expect run_command("recover m --end-at 3").exit_code == 0 }

    feed_letters("  c  f")
    expect run_command("record m").stderr == """
      recording from block 3
      markers: not a pipe, so it's read once
      en: not a pipe, so it's read once
      stopped at block 6

      """
    power_loss()
    expect letters_heard() == "a.c..f" and ledger_of("en") == "###..#"
  })
}
