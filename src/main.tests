// These tests run the real main on a simulated machine.
import server/scenarios {
  CommandResult, read_file, read_file_bytes, run_command, start_command, write_file,
}
import ./packets

with scenarios

fn on_empty_disk(scene: fn()) { scenarios.run(main, autostart: false, scene) }

fn refusal(message: Str) -> CommandResult {
  CommandResult { exit_code: 1, stderr: "instep: {message}\n" }
}

test "init makes an empty track for each language" {
  on_empty_disk(() => {
    expect run_command("init m en hi") == CommandResult {}
    for language in ["en", "hi"] {
      expect read_file_bytes("m/{language}.wav") is some(track) and track.size == 4096
      expect read_file("m/{language}.ledger") == ""
    }
  })
}

test "init leaves a folder that has anything in it alone" {
  on_empty_disk(() => {
    write_file("m/en.wav", "yesterday")
    expect run_command("init m en") == refusal(`"m": the folder isn't empty`)
    expect read_file("m/en.wav") == "yesterday"
  })
}

test "init refuses settings that can't be recorded" {
  on_empty_disk(() => {
    expect run_command("init m") == refusal("a match needs at least one language")
    expect run_command("init m en en") == refusal("a language is named twice")
    expect run_command("init m en --bits 24 --block-samples 3")
      == refusal("a block has to be an even number of bytes")
    for arguments in ["../en", "markers", "en --bits 8", "en --rate 0"] {
      expect run_command("init m {arguments}").exit_code == 2
    }

    expect read_file("m/match.json") is none
  })
}

test "number makes a packet of each whole block, and pads none" {
  on_empty_disk(() => {
    _ = run_command("init m en --block-samples 2")
    process = start_command("number m --first-block 7", piped_input: "aaaabbbbcc")
    expect process.wait_for_exit(1m) == 0
    expect process.stdout_bytes() == packets.encode(7, "aaaa") + packets.encode(8, "bbbb")
    expect process.stderr() == "left out the last 2 bytes, which don't fill a block\n"
  })
}

test "settings that are missing or damaged are reported" {
  on_empty_disk(() => {
    expect run_command("number m --first-block 0")
      == refusal(`"m/match.json": no such file or folder`)

    _ = run_command("init m en")
    settings = read_file("m/match.json") else panic("init saves its settings")
    write_file("m/match.json", settings.replace("48000", "0"))
    expect run_command("number m --first-block 0")
      == refusal(`"m/match.json": "format.rate": must be 1 to 768000`)
  })
}

test "recover gives the restart point, and declares each track's silence" {
  on_empty_disk(() => {
    _ = run_command("init m en hi --block-samples 2")
    expect run_command("recover m")
      == CommandResult { stdout: "restart at block 0 (sample 0)\nen: no silence\nhi: no silence\n" }
    expect run_command("recover m --restart-at 3").stdout == """
      restart at block 3 (sample 6)
      en: silence in blocks 0-2
      hi: silence in blocks 0-2

      """
  })
}
