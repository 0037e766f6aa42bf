// `record` on a disk that fails, hangs or loses power.
import server/scenarios {
  main_host, power_loss, read_file, run_command, set_disk_fault, start_command, wait, write_file,
}
import ../markers
import ./full_size { copy_track_if_owed, feed_letters, letters_heard, with_full_size_match }
import ./matches { expect_in_step, feed_blocks, ledger_of, samples_of, set_feed, with_match }

with scenarios

test "whatever fails while recording, old sound stays, and the rest can be sent again" {
  set_time_limit(300s)
  with_match(() => {
    feed_blocks([0, 2], [0])
    set_feed("markers", "0.1 0 2\n")
    expect run_command("record m").exit_code == 0

    feed_blocks([1, 3, 5], [2, 3])
    set_feed("markers", "0.2 4 8\n")
    outcome = simulate(() => run_command("record m"))

    feed_blocks([], [])
    set_feed("markers", "")
    expect run_command(each("recover m", "record m")).exit_code == 0
    power_loss()
    expect_in_step()
    expect ledger_of("en").get(0) == '#' and ledger_of("en").get(2) == '#'
    expect run_command("clips m").stdout.contains("0.1   0      2    complete  complete\n")
    if outcome.exit_code == 0 {
      expect ledger_of("en") == "####.#" and ledger_of("hi") == "#.##.."
      expect run_command("clips m").stdout.contains("0.2   4      8    complete  complete\n")
    }

    feed_blocks([1, 3, 5], [2, 3])
    expect run_command("record m").exit_code == 0
    power_loss()
    expect_in_step()
    expect ledger_of("en") == "####.#" and ledger_of("hi") == "#.##.."
  })
}

test "whatever fails while recording full-size blocks, those that are sent again are kept" {
  set_time_limit(300s)
  with_full_size_match(() => {
    feed_letters("a c")
    expect run_command("record m").exit_code == 0

    feed_letters("XbX e")
    outcome = simulate(() => run_command("record m"))
    copy_track_if_owed(outcome)

    feed_letters("")
    expect run_command(each("recover m", "record m")).exit_code == 0
    power_loss()
    marks = ledger_of("en")
    expect marks.get(0) == '#' and marks.get(2) == '#' and not marks.has('?')
    if outcome.exit_code == 0 { expect marks == "###.#" }
    expect letters_heard().bytes
      == List.filled_by(marks.size, block => if marks[block] == '#' { "abcde"[block] } else { '.' })

    feed_letters("XbX e")
    expect run_command("record m").exit_code == 0
    power_loss()
    expect letters_heard() == "abc.e" and ledger_of("en") == "###.#"
  })
}

test "whichever call on a file fails, it costs at most one feed, which is named" {
  set_time_limit(300s)
  with_match(() => {
    feed_blocks([0, 2], [0])
    expect run_command("record m").exit_code == 0

    feed_blocks([1, 3], [2, 3])
    set_feed("markers", "0.1 0 2\n")
    calls_that_work = each(0..=300)
    main_host().edit_disk(disk => { disk.failing_calls = [calls_that_work] })
    outcome = run_command("record m")
    has_failed = main_host().edit_disk(disk => disk.failing_calls.pop() is none)
    if calls_that_work == 300 { expect not has_failed }

    if not outcome.stderr.contains("recording from block") {
      expect outcome.exit_code == 1 and ledger_of("en") == "#.#" and ledger_of("hi") == "#.."
      return
    }

    expect run_command("recover m").exit_code == 0
    expect_in_step()
    stopped = ["en", "hi", "markers"].filter(name => outcome.stderr.contains("\n{name}: stopped: "))
    expect outcome.stderr.count(": stopped: ") <= 1
    expect stopped.has("en") or ledger_of("en") == "####"
    expect stopped.has("hi") or ledger_of("hi") == "#.##"
    expect stopped.has("markers") or run_command("clips m").stdout.contains("complete  complete")
    expect ledger_of("en")[0] == '#' and ledger_of("en")[2] == '#' and ledger_of("hi")[0] == '#'
    if stopped is [name] {
      expect outcome.exit_code == 1 and outcome.stderr.ends_with("feeds that failed: {name}\n")
    }
  })
}

test "while a track is being copied, the log says that it has stopped, and the others go on" {
  with_match(() => {
    feed_blocks([0, 2], [0, 2])
    expect run_command("record m").exit_code == 0

    // Both gaps are being synced when English's sync fails, and then its copy hangs.
    feed_blocks([1], [1])
    set_disk_fault(:slow(1s))
    recorder = start_command("record m")
    while samples_of("en") != "en:0en:1en:2" { wait(100ms) }
    wait(100ms)
    expect ledger_of("hi") == "#?#"
    main_host().edit_disk(disk => { disk.failing_syncs = 1 })
    set_disk_fault(:stalled("m/en.wav"))

    wait(10s)
    expect ledger_of("hi") == "###"
    expect recorder.stderr().contains("\nen: stopped: ")
    expect recorder.stderr().ends_with("unless this finishes\n")

    if each(false, true) { recorder.signal(:term) }
    wait(10s)
    set_disk_fault(:ok)
    expect recorder.wait_for_exit(1m) == 1 and recorder.stderr().contains("the copy is made")
    expect_in_step()
    expect ledger_of("en") == "#.#"
  })
}

test "whichever of a feed's files hangs, and whenever, the other feeds are stored meanwhile" {
  set_time_limit(300s)
  with_match(() => {
    write_file("m/markers.txt", markers.encode([markers.Marker { ball: "0.1", start: 0, end: 2 }]))
    feed_blocks([0, 2], [0, 1])
    set_feed("markers", "0.2 2 4\n")

    // The opening repair ends with a sync of Hindi's track, which has grown to the first ball's
    // end.
    set_disk_fault(:slow(1s))
    recorder = start_command("record m")
    while samples_of("hi") == "" { wait(100ms) }
    wait(1s * each(0..=3) + 300ms)

    (feed, file) = each(
      ("en", "en.wav"),
      ("en", "en.ledger"),
      ("en", "pipes/en"),
      ("markers", "markers.txt"),
      ("markers", "pipes/markers"),
    )
    set_disk_fault(:stalled("m/{file}"))
    wait(10s)
    expect ledger_of("hi").starts_with("##")
    expect feed == "en" or ledger_of("en") == "#.#"
    expect feed == "markers" or read_file("m/markers.txt")?.contains("0.2") == true

    set_disk_fault(:ok)
    expect recorder.wait_for_exit(1m) == 0 and ledger_of("en") == "#.#"
    expect run_command("clips m").stdout.ends_with("0.2   2      4    -         complete\n")
  })
}
