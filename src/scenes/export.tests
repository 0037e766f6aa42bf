// What `export` saves and refuses, when no file fails.
import io
import server/scenarios { CommandResult, main_host, read_file_bytes, run_command, write_file }
import ../main { on_empty_disk }
import ../markers
import ./machine { files_in, refusal, remove_file }
import ./matches { write_settings, write_track }
import ./reels { exported, has_out, two_ball_files, two_balls, with_crashed_match }

with scenarios

test "export joins balls in every language, and changes neither the match nor an earlier reel" {
  with_crashed_match(() => {
    match_files = files_in("m")
    expect run_command("export m out 0.1 0.2") == CommandResult { stdout: two_balls }
    expect exported() == two_ball_files

    expect run_command("export m out 0.1") == refusal(`"out": the folder isn't empty`)
    expect run_command("export m m 0.1") == refusal(`"m": the folder isn't empty`)
    expect run_command("export m out/en.wav 0.1") == refusal(`"out/en.wav": it isn't a folder`)
    expect exported() == two_ball_files and files_in("m") == match_files
  })
}

test "a range shares what overlaps, and has zeros for what's damaged or not yet recorded" {
  with_crashed_match(() => {
    sheet = """
      reel of 22 samples (0:00:03.666)
      en: silence from 20 to 22
      hi: silence from 2 to 6
      hi: silence from 12 to 22

      ball  start  end  at  time         en        hi
      0.2   10     19   0   0:00:00.000  complete  lacks 4
      0.3   17     22   7   0:00:01.166  complete  complete
      0.3   24     34   12  0:00:02.000  lacks 2   lacks 10

      """
    expect run_command("export m out 0.2..0.3@2 --languages hi,en")
      == CommandResult { stdout: sheet }
    expect exported() == [
      ("cues.txt", sheet),
      ("en.incomplete.wav", "EkElEmEnEoEpEqErEsEtEuEvEyEzEAEBECEDEEEF...."),
      ("hi.incomplete.wav", "HkHl........HqHrHsHtHuHv" + "..".repeat(10)),
    ]
  })
}

test "a ball can be replayed, and a language that isn't named needs no track" {
  with_crashed_match(() => {
    if each(false, true) { remove_file("m/en.wav") }

    sheet = """
      reel of 16 samples (0:00:02.666)
      hi: no silence

      ball  start  end  at  time         hi
      0.3   17     22   0   0:00:00.000  complete
      0.1   0      6    5   0:00:00.833  complete
      0.3   17     22   11  0:00:01.833  complete

      """
    expect run_command("export m out 0.3@1 0.1 0.3@1 --languages hi")
      == CommandResult { stdout: sheet }
    expect exported() == [("cues.txt", sheet), ("hi.wav", "HrHsHtHuHvHaHbHcHdHeHfHrHsHtHuHv")]
  })
}

test "a ball's name comes before a range, and an odd number of bytes is padded" {
  on_empty_disk(() => {
    write_settings(
      `"en"`,
      `"rate": 48000, "channels": 1, "bits": 24, "block_samples": 2, "max_hours": 1`,
    )
    write_track("en", "AAABBBCCCDDD", "7a07ba3a c1bd1fad")
    write_file("m/markers.txt", "a 0 1 2273c7d6\na..b 1 4 091e8d68\nb 2 3 88590844\n")
    sheet = """
      reel of 3 samples (0:00:00.000)
      en: no silence

      ball  start  end  at  time         en
      a..b  1      4    0   0:00:00.000  complete

      """
    expect run_command("export m out a..b") == CommandResult { stdout: sheet }
    expect exported() == [("cues.txt", sheet), ("en.wav", "BBBCCCDDD.")]
    expect read_file_bytes("out/en.wav")?.le32(4092) == 9
  })
}

test "export logs a damaged marker, and can use a folder that's empty" {
  with_crashed_match(() => {
    main_host().edit_disk(disk => disk.files["m/markers.txt"].extend("0.4 30 3"))
    main_host().run_function(() => io.make_folders("out") catch e { panic("{e}") })
    expect run_command("export m out 0.1 0.2") == CommandResult {
      stdout: two_balls,
      stderr: "markers: left out lines that are damaged or unfinished\n",
    }

    expect exported() == two_ball_files
  })
}

test "export creates nothing for a bad pick or language, and names it" {
  with_crashed_match(() => {
    for (arguments, message) in [
      ("", "a reel needs at least one pick"),
      ("0.1 0.4", "no row is named 0.4"),
      ("0.1 0.3", "several rows are named 0.3: 0.3@1 starts at 17, 0.3@2 starts at 24"),
      ("0.3@1..0.2", `the range "0.3@1..0.2" runs backward`),
      ("0.1 --languages en,ta", "the match has no language ta"),
      ("0.1 --languages en,", `the match has no language ""`),
      ("0.1 --languages hi,en,hi", "the language hi is named twice"),
    ] {
      expect run_command("export m out {arguments}") == refusal(message) and not has_out()
    }
  })
}

test "export creates nothing unless the disk has room for every language" {
  with_crashed_match(() => {
    out = each("out", "out/day/1/")
    main_host().edit_disk(disk => { disk.free_bytes = 20_479 })
    expect run_command("export m {out} 0.1 0.2")
      == refusal("no room in {out}: the reel needs 20480 bytes, and the disk has 20479")
    expect not has_out()

    languages = each("hi", "en,hi")
    if languages != "hi" {
      main_host().edit_disk(disk => { disk.free_bytes = 20_480 })
    }

    expect run_command("export m {out} 0.1 0.2 --languages {languages}").exit_code == 0
  })
}

test "export refuses a reel whose size can't be counted" {
  on_empty_disk(() => {
    expect run_command("init m en hi --channels 64 --bits 32") == CommandResult {}
    end = each(1 << 48, 1 << 56)
    write_file("m/markers.txt", markers.encode([markers.Marker { ball: "0.1", start: 0, end }]))
    expect run_command("export m out 0.1") == refusal("no disk has room for a reel so long")
    expect not has_out()
  })
}
