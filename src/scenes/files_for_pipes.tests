// A regular file in place of a pipe is read once, and stops its feed if it changes after that.
import server/scenarios {
  CommandResult, main_host, read_file, read_file_bytes, run_command, set_disk_fault, start_command,
  wait, write_file,
}
import ../main { on_empty_disk }
import ../packets
import ./machine { files_in, remove_file }
import ./matches {
  feed_blocks, ledger_of, read_once_lines, samples_of, set_feed, stream, with_match,
  write_lettered_settings,
}

with scenarios

// Records a new match from these files, and returns all of its files after that.
fn record_from_files(english: [u8], hindi: [u8], balls: Str) -> List<(Text, List<u8>)> {
  write_lettered_settings()
  for name in ["markers.txt", "en.wav", "en.ledger", "hi.wav", "hi.ledger"] {
    write_file("m/{name}", "")
  }

  write_file("m/pipes/en", english)
  write_file("m/pipes/hi", hindi)
  write_file("m/pipes/markers", balls)
  outcome = run_command("record m")
  expect outcome.exit_code == 0 and outcome.stdout == ""
  expect outcome.stderr.contains(read_once_lines)
  files_in("m")
}

fn expect_as_recorded(recorded: [(Text, List<u8>)], blocks: Int) {
  expect files_in("m") == recorded and files_in("m/unverified").is_empty()
  for language in ["en", "hi"] {
    expect samples_of(language).size == blocks * 8 and ledger_of(language).size == blocks
  }
}

test "a match is recorded from files, and reading them again changes nothing" {
  on_empty_disk(() => {
    recorded = record_from_files(
      english: stream([(0, "en0--aaf"), (1, "en1--abg"), (2, "en2--aiv")]),
      hindi: stream([(0, "hi0--abk")]),
      balls: "0.1 0 4\n0.2 4 12\n",
    )

    balls = """
      ball  start  end  en        hi
      0.1   0      4    complete  complete
      0.2   4      12   complete  -

      """
    expect run_command("clips m") == CommandResult { stdout: balls }
    again = run_command("record m")
    expect again.exit_code == 0 and again.stderr.contains("already recorded")
    expect again.stderr.contains(read_once_lines)
    expect run_command("recover m").stdout
      == "restart at block 3 (sample 12)\nen: no silence\nhi: silence in blocks 1-2\n\n{balls}"
    expect_as_recorded(recorded, blocks: 3)
  })
}

test "a file may skip a block, be empty or end partway through a marker" {
  on_empty_disk(() => {
    recorded =
      record_from_files(english: stream([(1, "en1--abg")]), hindi: [], balls: "0.1 4 8\n0.2 8 1")

    expect read_file("m/markers.txt")?.count("\n") == 1
    expect run_command("recover m").stdout == """
      restart at block 2 (sample 8)
      en: silence in block 0
      hi: silence in blocks 0-1

      ball  start  end  en        hi
      0.1   4      8    complete  -

      """
    expect_as_recorded(recorded, blocks: 2)
  })
}

test "record says that a file is read once, and its feed stops if it grows" {
  with_match(() => {
    feed_blocks([0], [0, 1])
    set_disk_fault(:slow(1s))
    recorder = start_command("record m")
    while ledger_of("hi") != "##" { wait(100ms) }
    main_host().edit_disk(disk => disk.files["m/pipes/hi"].extend(packets.encode(2, "hi:2")))

    expect recorder.wait_for_exit(5m) == 1
    expect recorder.stderr().starts_with("recording from block 0\n{read_once_lines}hi: stopped: ")
    expect recorder.stderr().ends_with("feeds that failed: hi\n")
    expect ledger_of("en") == "#." and ledger_of("hi") == "##"
  })
}

type FileChange = grown | rewritten | removed

fn change_feed(name: Str, change: FileChange) {
  match change {
    :grown => main_host().edit_disk(disk => disk.files["m/pipes/{name}"].extend("more"))
    :rewritten => set_feed(name, read_file_bytes("m/pipes/{name}")?.reversed() else [])
    :removed => remove_file("m/pipes/{name}")
  }
}

test "however and whenever a feed's file changes after it's read, that feed stops and record fails" {
  set_time_limit(300s)
  with_match(() => {
    feed_blocks([0], [0, 1])
    set_feed("markers", "0.1 0 2\n")
    set_disk_fault(:slow(1s))
    recorder = start_command("record m")
    while not recorder.stderr().contains("recording from") { wait(100ms) }

    // Each sync takes a second, so this is during every one of them, up to the closing repair's
    // last.
    syncs = each(0..=20)
    if recorder.wait_for_exit(1s * syncs + 500ms) is some(exit_code) {
      expect exit_code == 0
      return
    }

    expect syncs < 20
    set_disk_fault(:ok)
    name = each("hi", "markers")
    change_feed(name, each(FileChange.all))

    expect recorder.wait_for_exit(5m) == 1 and recorder.stderr().count(": stopped: ") == 1
    expect recorder.stderr().ends_with("feeds that failed: {name}\n")
    expect ledger_of("en") == "#." and ledger_of("hi") == "##"
    expect run_command("clips m").stdout.ends_with("complete  complete\n")
  })
}
