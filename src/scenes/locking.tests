// Only one command changes a match at a time, and it keeps to the folder that it opened.
import io
import server/scenarios {
  CommandResult, main_host, read_file, run_command, set_disk_fault, start_command, wait, write_file,
}
import ../markers
import ./machine { files_in, refusal }
import ./matches {
  expect_in_step, feed_blocks, ledger_of, samples_of, set_feed, stream, with_match,
}

with scenarios

test "a recorder keeps other writers out" {
  with_match(() => {
    set_feed("en", stream([(0, "aaaa")]))
    set_disk_fault(:slow(1s))
    recorder = start_command("record m")
    wait(500ms)
    for command in ["record m", "recover m", "recover m --end-at 3"] {
      expect run_command(command) == refusal("another recorder or recovery is using m")
    }

    expect recorder.wait_for_exit(5m) == 0 and samples_of("en") == "aaaa"
  })
}

test "a recorder or a recovery keeps its lock until it ends, and clips can run beside it" {
  with_match(() => {
    feed_blocks([0, 2], [1])
    set_disk_fault(:slow(1s))
    holder = start_command(each("record m", "recover m --restart-at 3", "recover m --end-at 4"))

    // Each sync takes a second, so there's a try during every one of them.
    var tries = 0
    while holder.wait_for_exit(700ms) is none {
      expect run_command("clips m").exit_code == 0
      for command in ["record m", "recover m"] {
        expect run_command(command) == refusal("another recorder or recovery is using m")
      }

      tries += 1
    }

    expect holder.exit_code() == 0 and tries > 5
    expect_in_step()
  })
}

fn move_folder(from: Str, to: Str) {
  main_host().run_function(() => {
    io.rename("./{from}", "./{to}", durable: false) catch e { panic("{e}") }
  })
}

test "whenever another match takes a folder's name, the command neither changes nor reads it" {
  set_time_limit(300s)
  with_match(() => {
    // Any repair or recording of this match would show.
    feed_blocks([7], [7])
    set_feed("markers", "other 0 2\n")
    write_file("m/en.wav", ".".repeat(4096) + "torn")
    move_folder("m", "other")
    other_files = files_in("other")

    expect run_command("init m en hi --block-samples 2 --max-hours 1") == CommandResult {}
    feed_blocks([0, 2], [1])
    write_file("m/hi.wav", ".".repeat(4096) + "lost")
    set_feed("markers", "0.1 0 2\n")
    write_file("m/markers.txt", markers.encode([markers.Marker { ball: "0.0", start: 0, end: 1 }]))

    // Each sync takes a second, so the name passes on during every one of them.
    (command, name) = each(
      ("record m", "m"),
      ("recover m --restart-at 3", "m"),
      ("init new en hi", "new"),
      ("export m out 0.0", "out"),
    )
    set_disk_fault(:slow(1s))
    process = start_command(command)
    syncs = each(0..=40)
    if process.wait_for_exit(1s * syncs + 500ms) is not none { return }
    expect syncs < 40
    set_disk_fault(:ok)
    move_folder(name, "locked")
    move_folder("other", name)

    exit_code = process.wait_for_exit(5m)
    expect files_in(name) == other_files
    if command == "record m" and exit_code == 1 {
      expect process.stderr().contains("stopped: m is no longer the match that was locked\n")
    } else if name != "m" and syncs == 0 {
      // It had made its folder, and not yet opened it.
      expect exit_code == 1 and process.stderr() == "instep: \"{name}\": the folder isn't empty\n"
    } else {
      expect exit_code == 0
    }

    if name == "m" {
      move_folder("m", "other")
      move_folder("locked", "m")
      expect_in_step()
      expect ledger_of("en").size <= 3 and read_file("m/unverified/hi.0.raw") == "lost"
      expect read_file("m/markers.txt")?.contains("other") == false
    }
  })
}
