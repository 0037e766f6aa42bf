// `export` on a disk that fails or loses power, and beside others who write to its folder.
import tasks
import server/scenarios {
  CommandResult, main_host, power_loss, read_file, run_command, set_disk_fault, start_command, wait,
  write_file,
}
import ./machine { files_in }
import ./reels { exported, two_ball_files, two_balls, with_crashed_match }

with scenarios

// Checks that each file under a finished name is whole, and that the sheet has all of them with it.
fn expect_nothing_unfinished() {
  finished = exported().filter(((name, _)) => not name.ends_with(".part"))
  expect finished.all(file => two_ball_files.has(file))
  if read_file("out/cues.txt") is not none { expect finished == two_ball_files }
}

test "whatever fails during an export, no unfinished file has a finished one's name" {
  set_time_limit(300s)
  with_crashed_match(() => {
    power_loss()
    match_files = files_in("m")
    outcome = simulate(() => run_command("export m out 0.1 0.2"))
    expect_nothing_unfinished()

    // A second fault can stop a removal, and then the log says what's left.
    if outcome.stderr.contains("the reels are left with their sheet") {
      // If the sheet's rename wasn't synced, the power cut that `simulate` then adds undoes it.
      sheet = if read_file("out/cues.txt") is none { "cues.txt.part" } else { "cues.txt" }
      expect outcome.exit_code == 1 and exported()[0] == (sheet, two_balls)
      expect exported()[1..] == two_ball_files[1..]
    } else if outcome.exit_code == 1 {
      for (name, _) in exported() {
        expect outcome.stderr.contains("left behind: \"out/{name}\"")
      }

      expect outcome.stdout == ""
    }

    power_loss()
    expect_nothing_unfinished()
    expect files_in("m") == match_files
    if outcome.exit_code == 0 { expect exported() == two_ball_files }
  })
}

test "a sheet that can't be printed fails the export, which stays whole if it can't be removed" {
  with_crashed_match(() => {
    is_stuck = each(false, true)
    faults = "error(Stdout.write_unbuffered, 1, failed(other))"
      + if is_stuck { ", error(FileControl.remove_in, 1, failed(other))" } else { "" }
    expect simulate(replay: faults, () => run_command("export m out 0.1 0.2")).exit_code == 1
    expect if is_stuck { exported() == two_ball_files } else { exported().is_empty() }
  })
}

test "whichever call on a file fails, an export is either whole or removed" {
  set_time_limit(300s)
  with_crashed_match(() => {
    calls_that_work = each(0..=100)
    main_host().edit_disk(disk => { disk.failing_calls = [calls_that_work] })
    outcome = run_command("export m out 0.1 0.2")
    has_failed = main_host().edit_disk(disk => disk.failing_calls.pop() is none)
    if calls_that_work == 100 { expect not has_failed }

    // A read that fails is never taken for silence.
    if outcome.exit_code == 0 {
      expect outcome == CommandResult { stdout: two_balls } and exported() == two_ball_files
    } else {
      expect outcome.exit_code == 1 and outcome.stdout == "" and exported().is_empty()
      expect outcome.stderr.starts_with("instep: ")
      expect run_command("export m out 0.1 0.2") == CommandResult { stdout: two_balls }
    }
  })
}

test "of three exports to one folder at once, one is saved whole and the others are refused" {
  with_crashed_match(() => {
    set_disk_fault(:slow(1s))
    outcomes = simulate(only: [], () => tasks.map(["en", "hi", "en,hi"], languages => {
      run_command("export m out 0.1 --languages {languages}")
    }))

    winner = outcomes.find_where(outcome => outcome.exit_code == 0) else panic("one goes first")
    expect outcomes.count(outcome => outcome.exit_code == 1) == 2
    english = ("en.wav", "EaEbEcEdEeEf")
    hindi = ("hi.wav", "HaHbHcHdHeHf")
    reels: List<List<(Text, Text)>> = [[english], [hindi], [english, hindi]]
    expect read_file("out/cues.txt") == outcomes[winner].stdout and exported()[1..] == reels[winner]
  })
}

test "an export neither replaces nor removes a file that someone else gives one of its names" {
  with_crashed_match(() => {
    set_disk_fault(:slow(1s))
    exporter = start_command("export m out 0.1 0.2")
    while files_in("out").is_empty() { wait(100ms) }
    write_file("out/cues.txt", "mine")
    expect exporter.wait_for_exit(1m) == 1 and exported() == [("cues.txt", "mine")]
  })
}
