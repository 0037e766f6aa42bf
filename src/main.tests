// These tests run the real main on a simulated machine.
import io
import tasks
import server/scenarios {
  CommandResult, main_host, power_loss, read_file, read_file_bytes, run_command, set_disk_fault,
  start_command, wait, write_file,
}
import ./helpers { shown }
import ./markers
import ./packets
import ./scenes/machine { files_in, refusal }
import ./scenes/matches { write_lettered_settings, write_settings, write_track }

with scenarios

pub fn on_empty_disk(scene: fn()) { scenarios.run(main, autostart: false, scene) }

// Hindi's block 3 is damaged, and its track ends partway through block 6.
fn with_crashed_match(scene: fn()) {
  on_empty_disk(() => {
    write_lettered_settings()
    write_track(
      "en",
      "EaEbEcEdEeEfEgEhEiEjEkElEmEnEoEpEqErEsEtEuEvEwExEyEzEAEBECEDEEEF",
      "3deabc08 9cf24bbd b91d4547 05b2a296 ef7448d7 4e6cbf62 831ecc75 3f10cdda",
    )
    write_track(
      "hi",
      "HaHbHcHdHeHfHgHhHiHjHkHlHm??HoHpHqHrHsHtHuHvHwHxHyHz",
      "5db51c97 fcadeb22 d942e5d8 65ed0209 8f2be848 2e331ffd e3416cea",
    )
    write_file(
      "m/markers.txt",
      "0.1 0 6 4a8f74c9\n0.3 24 34 f3d94d94\n0.2 10 19 d1ebb598\n0.3 17 22 56b40cde\n",
    )
    scene()
  })
}

// Shows each file in out/. For a finished reel, that's its samples, once its header is found true.
fn exported() -> List<(Text, Text)> {
  files_in("out").map(((name, bytes)) => {
    if not name.ends_with(".wav") { return (name, bytes.utf8_lossy()) }
    length = Int(bytes.le32(4092) else panic("a reel has a header"))
    expect bytes.le32(4) == bytes.size - 8 and bytes.size == 4096 + length + length % 2
    (name, shown(bytes))
  })
}

fn has_out() -> Bool { main_host().edit_disk(disk => disk.is_folder("out")) }

const two_balls = """
  reel of 15 samples (0:00:02.500)
  en: no silence
  hi: silence from 8 to 12

  ball  start  end  at  time         en        hi
  0.1   0      6    0   0:00:00.000  complete  complete
  0.2   10     19   6   0:00:01.000  complete  lacks 4

  """

const two_ball_files: List<(Text, Text)> = [
  ("cues.txt", two_balls),
  ("en.wav", "EaEbEcEdEeEfEkElEmEnEoEpEqErEs"),
  ("hi.incomplete.wav", "HaHbHcHdHeHfHkHl........HqHrHs"),
]

test "export joins balls in every language, and changes neither the match nor an earlier reel" {
  with_crashed_match(() => {
    match_files = files_in("m")
    expect run_command("export m out 0.1 0.2") == CommandResult { stdout: two_balls }
    expect exported() == two_ball_files

    expect run_command("export m out 0.1") == refusal(`"out": the folder isn't empty`)
    expect run_command("export m m 0.1") == refusal(`"m": the folder isn't empty`)
    expect run_command("export m out/en.wav 0.1") == refusal(`"out/en.wav": it isn't a folder`)
    expect exported() == two_ball_files and files_in("m") == match_files
  })
}

test "a range shares what overlaps, and has zeros for what's damaged or not yet recorded" {
  with_crashed_match(() => {
    sheet = """
      reel of 22 samples (0:00:03.666)
      en: silence from 20 to 22
      hi: silence from 2 to 6
      hi: silence from 12 to 22

      ball  start  end  at  time         en        hi
      0.2   10     19   0   0:00:00.000  complete  lacks 4
      0.3   17     22   7   0:00:01.166  complete  complete
      0.3   24     34   12  0:00:02.000  lacks 2   lacks 10

      """
    expect run_command("export m out 0.2..0.3@2 --languages hi,en")
      == CommandResult { stdout: sheet }
    expect exported() == [
      ("cues.txt", sheet),
      ("en.incomplete.wav", "EkElEmEnEoEpEqErEsEtEuEvEyEzEAEBECEDEEEF...."),
      ("hi.incomplete.wav", "HkHl........HqHrHsHtHuHv" + "..".repeat(10)),
    ]
  })
}

test "a ball can be replayed, and a language that isn't named needs no track" {
  with_crashed_match(() => {
    if each(false, true) {
      main_host().run_function(() => io.remove("m/en.wav") catch e { panic("{e}") })
    }

    sheet = """
      reel of 16 samples (0:00:02.666)
      hi: no silence

      ball  start  end  at  time         hi
      0.3   17     22   0   0:00:00.000  complete
      0.1   0      6    5   0:00:00.833  complete
      0.3   17     22   11  0:00:01.833  complete

      """
    expect run_command("export m out 0.3@1 0.1 0.3@1 --languages hi")
      == CommandResult { stdout: sheet }
    expect exported() == [("cues.txt", sheet), ("hi.wav", "HrHsHtHuHvHaHbHcHdHeHfHrHsHtHuHv")]
  })
}

test "export creates nothing for a bad pick or language, and names it" {
  with_crashed_match(() => {
    for (arguments, message) in [
      ("", "a reel needs at least one pick"),
      ("0.1 0.4", "no row is named 0.4"),
      ("0.1 0.3", "several rows are named 0.3: 0.3@1 starts at 17, 0.3@2 starts at 24"),
      ("0.3@1..0.2", `the range "0.3@1..0.2" runs backward`),
      ("0.1 --languages en,ta", "the match has no language ta"),
      ("0.1 --languages en,", `the match has no language ""`),
      ("0.1 --languages hi,en,hi", "the language hi is named twice"),
    ] {
      expect run_command("export m out {arguments}") == refusal(message) and not has_out()
    }
  })
}

test "a ball's name comes before a range, and an odd number of bytes is padded" {
  on_empty_disk(() => {
    write_settings(
      `"en"`,
      `"rate": 48000, "channels": 1, "bits": 24, "block_samples": 2, "max_hours": 1`,
    )
    write_track("en", "AAABBBCCCDDD", "7a07ba3a c1bd1fad")
    write_file("m/markers.txt", "a 0 1 2273c7d6\na..b 1 4 091e8d68\nb 2 3 88590844\n")
    sheet = """
      reel of 3 samples (0:00:00.000)
      en: no silence

      ball  start  end  at  time         en
      a..b  1      4    0   0:00:00.000  complete

      """
    expect run_command("export m out a..b") == CommandResult { stdout: sheet }
    expect exported() == [("cues.txt", sheet), ("en.wav", "BBBCCCDDD.")]
    expect read_file_bytes("out/en.wav")?.le32(4092) == 9
  })
}

test "export logs a damaged marker, and can use a folder that's empty" {
  with_crashed_match(() => {
    main_host().edit_disk(disk => disk.files["m/markers.txt"].extend("0.4 30 3"))
    main_host().run_function(() => io.make_folders("out") catch e { panic("{e}") })
    expect run_command("export m out 0.1 0.2") == CommandResult {
      stdout: two_balls,
      stderr: "markers: left out lines that are damaged or unfinished\n",
    }

    expect exported() == two_ball_files
  })
}

// Checks that each file under a finished name is whole, and that the sheet has all of them with it.
fn expect_nothing_unfinished() {
  finished = exported().filter(((name, _)) => not name.ends_with(".part"))
  expect finished.all(file => two_ball_files.has(file))
  if read_file("out/cues.txt") is not none { expect finished == two_ball_files }
}

test "whatever fails during an export, no unfinished file has a finished one's name" {
  set_time_limit(300s)
  with_crashed_match(() => {
    power_loss()
    match_files = files_in("m")
    outcome = simulate(() => run_command("export m out 0.1 0.2"))
    expect_nothing_unfinished()

    // A second fault can stop a removal, and then the log says what's left.
    if outcome.stderr.contains("the reels are left with their sheet") {
      // If the sheet's rename wasn't synced, the power cut that `simulate` then adds undoes it.
      sheet = if read_file("out/cues.txt") is none { "cues.txt.part" } else { "cues.txt" }
      expect outcome.exit_code == 1 and exported()[0] == (sheet, two_balls)
      expect exported()[1..] == two_ball_files[1..]
    } else if outcome.exit_code == 1 {
      for (name, _) in exported() {
        expect outcome.stderr.contains("left behind: \"out/{name}\"")
      }

      expect outcome.stdout == ""
    }

    power_loss()
    expect_nothing_unfinished()
    expect files_in("m") == match_files
    if outcome.exit_code == 0 { expect exported() == two_ball_files }
  })
}

test "a sheet that can't be printed fails the export, which stays whole if it can't be removed" {
  with_crashed_match(() => {
    is_stuck = each(false, true)
    faults = "error(Stdout.write_unbuffered, 1, failed(other))"
      + if is_stuck { ", error(FileControl.remove_in, 1, failed(other))" } else { "" }
    expect simulate(replay: faults, () => run_command("export m out 0.1 0.2")).exit_code == 1
    expect if is_stuck { exported() == two_ball_files } else { exported().is_empty() }
  })
}

test "whichever call on a file fails, an export is either whole or removed" {
  set_time_limit(300s)
  with_crashed_match(() => {
    calls_that_work = each(0..=100)
    main_host().edit_disk(disk => { disk.failing_calls = [calls_that_work] })
    outcome = run_command("export m out 0.1 0.2")
    has_failed = main_host().edit_disk(disk => disk.failing_calls.pop() is none)
    if calls_that_work == 100 { expect not has_failed }

    // A read that fails is never taken for silence.
    if outcome.exit_code == 0 {
      expect outcome == CommandResult { stdout: two_balls } and exported() == two_ball_files
    } else {
      expect outcome.exit_code == 1 and outcome.stdout == "" and exported().is_empty()
      expect outcome.stderr.starts_with("instep: ")
      expect run_command("export m out 0.1 0.2") == CommandResult { stdout: two_balls }
    }
  })
}

test "of three exports to one folder at once, one is saved whole and the others are refused" {
  with_crashed_match(() => {
    set_disk_fault(:slow(1s))
    outcomes = simulate(only: [], () => tasks.map(["en", "hi", "en,hi"], languages => {
      run_command("export m out 0.1 --languages {languages}")
    }))

    winner = outcomes.find_where(outcome => outcome.exit_code == 0) else panic("one goes first")
    expect outcomes.count(outcome => outcome.exit_code == 1) == 2
    english = ("en.wav", "EaEbEcEdEeEf")
    hindi = ("hi.wav", "HaHbHcHdHeHf")
    reels: List<List<(Text, Text)>> = [[english], [hindi], [english, hindi]]
    expect read_file("out/cues.txt") == outcomes[winner].stdout and exported()[1..] == reels[winner]
  })
}

test "an export neither replaces nor removes a file that someone else gives one of its names" {
  with_crashed_match(() => {
    set_disk_fault(:slow(1s))
    exporter = start_command("export m out 0.1 0.2")
    while files_in("out").is_empty() { wait(100ms) }
    write_file("out/cues.txt", "mine")
    expect exporter.wait_for_exit(1m) == 1 and exported() == [("cues.txt", "mine")]
  })
}

test "export creates nothing unless the disk has room for every language" {
  with_crashed_match(() => {
    out = each("out", "out/day/1/")
    main_host().edit_disk(disk => { disk.free_bytes = 20_479 })
    expect run_command("export m {out} 0.1 0.2")
      == refusal("no room in {out}: the reel needs 20480 bytes, and the disk has 20479")
    expect not has_out()

    languages = each("hi", "en,hi")
    if languages != "hi" {
      main_host().edit_disk(disk => { disk.free_bytes = 20_480 })
    }

    expect run_command("export m {out} 0.1 0.2 --languages {languages}").exit_code == 0
  })
}

test "export refuses a reel whose size can't be counted" {
  on_empty_disk(() => {
    expect run_command("init m en hi --channels 64 --bits 32") == CommandResult {}
    end = each(1 << 48, 1 << 56)
    write_file("m/markers.txt", markers.encode([markers.Marker { ball: "0.1", start: 0, end }]))
    expect run_command("export m out 0.1") == refusal("no disk has room for a reel so long")
    expect not has_out()
  })
}

type BlockFate = sound | silent | damaged

type Fates = List<BlockFate> where it.size <= 8

type Small = Int where 0 <= it <= 11

type Balls = List<(Small, Small)> where 1 <= it.size <= 6

type Ranges = List<(Small, Small)> where 1 <= it.size <= 3

// The model follows the ticket a sample at a time. A block is 2 stereo samples of 24 bits, and the
// track has a letter for each sample.
test "an export agrees with a plain list of samples" (fates: Fates, balls: Balls, ranges: Ranges) {
  set_time_limit(120s)
  on_empty_disk(() => {
    write_settings(
      `"en"`,
      `"rate": 1000, "channels": 2, "bits": 24, "block_samples": 2, "max_hours": 1`,
    )

    var track = ".".repeat(4096), entries = ""
    for block, fate in fates {
      samples = model_sample(2 * block) + model_sample(2 * block + 1)
      track.add(if fate == :damaged { "?{samples[1..]}" } else { samples })
      checksum = packets.checksum(u64(block), samples).hex(8)
      entries.add(if fate == :silent { "silence        \n" } else { "sound  {checksum}\n" })
    }

    write_file("m/en.wav", track)
    write_file("m/en.ledger", entries)
    saved = balls.map(((start, more)) => markers.Marker { ball: "b", start, end: start + more + 1 })
    write_file("m/markers.txt", markers.encode(saved))

    rows = numbers(0, 12).flat_map(start => saved.filter(marker => marker.start == start))
    var arguments = "", played = List<Int>(), table = ""
    for (one, other) in ranges {
      first = min(one % rows.size, other % rows.size)
      last = max(one % rows.size, other % rows.size)
      arguments.add(" b@{first + 1}..b@{last + 1}")
      picked = rows[first..last + 1]
      wanted = numbers(0, 24).filter(at => picked.any(row => row.start <= at < row.end))
      for row in picked {
        at = played.size + wanted.count(sample => sample < row.start)
        lacking = numbers(row.start, row.end).count(sample => fates.get(sample / 2) != :sound)
        verdict = if lacking == 0 { "complete" } else { "lacks {lacking}" }
        table.add(" b {row.start} {row.end} {at} 0:00:00.{at.zero_pad(3)} {verdict}")
      }

      played.extend(wanted)
    }

    is_silent = played.map(sample => fates.get(sample / 2) != :sound)
    var reel = "", silence = ""
    for at, sample in played {
      reel.add(if is_silent[at] { "......" } else { model_sample(sample) })
      if not is_silent[at] { continue }
      if is_silent.get(at - 1) != true { silence.add(" en: silence from {at}") }
      if is_silent.get(at + 1) != true { silence.add(" to {at + 1}") }
    }

    outcome = run_command("export m out{arguments}")
    name = if silence == "" { "en.wav" } else { "en.incomplete.wav" }
    expect outcome.exit_code == 0 and exported() == [("cues.txt", outcome.stdout), (name, reel)]
    expect outcome.stdout.words().list().join(" ")
      == "reel of {played.size} samples (0:00:00.{played.size.zero_pad(3)})"
        + (if silence == "" { " en: no silence" } else { silence })
        + " ball start end at time en{table}"
  })
}

fn model_sample(position: Int) -> Text { "{Char(u8('a' + position))}12345" }

fn numbers(from: Int, to: Int) -> List<Int> { List.filled_by(to - from, at => from + at) }
