// These tests run the real main on a simulated machine.
import server/scenarios { CommandResult, read_file, read_file_bytes, run_command, write_file }

with scenarios

fn on_empty_disk(scene: fn()) { scenarios.run(main, autostart: false, scene) }

fn refusal(message: Str) -> CommandResult {
  CommandResult { exit_code: 1, stderr: "instep: {message}\n" }
}

test "init makes an empty track for each language" {
  on_empty_disk(() => {
    expect run_command("init m en hi") == CommandResult {}
    for language in ["en", "hi"] {
      expect read_file_bytes("m/{language}.wav") is some(track) and track.size == 4096
      expect read_file("m/{language}.ledger") == ""
    }
  })
}

test "init leaves a folder that has anything in it alone" {
  on_empty_disk(() => {
    write_file("m/en.wav", "yesterday")
    expect run_command("init m en") == refusal(`"m": the folder isn't empty`)
    expect read_file("m/en.wav") == "yesterday"
  })
}

test "init refuses settings that can't be recorded" {
  on_empty_disk(() => {
    expect run_command("init m") == refusal("a match needs at least one language")
    expect run_command("init m en en") == refusal("a language is named twice")
    expect run_command("init m en --bits 24 --block-samples 3")
      == refusal("a block has to be an even number of bytes")
    for arguments in ["../en", "markers", "en --bits 8", "en --rate 0"] {
      expect run_command("init m {arguments}").exit_code == 2
    }

    expect read_file("m/match.json") is none
  })
}
