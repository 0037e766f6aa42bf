// `init` sets up a match, and refuses one that couldn't be recorded or repaired.
import server/scenarios {
  CommandResult, main_host, read_file, read_file_bytes, run_command, write_file,
}
import ../main { on_empty_disk }
import ./machine { refusal }

with scenarios

test "init makes an empty track for each language" {
  on_empty_disk(() => {
    expect run_command("init m en hi") == CommandResult {}
    for language in ["en", "hi"] {
      expect read_file_bytes("m/{language}.wav") is some(track) and track.size == 4096
      expect read_file("m/{language}.ledger") == ""
    }
  })
}

test "init leaves a folder that has anything in it alone" {
  on_empty_disk(() => {
    write_file("m/en.wav", "yesterday")
    expect run_command("init m en") == refusal(`"m": the folder isn't empty`)
    expect read_file("m/en.wav") == "yesterday"
  })
}

test "init refuses settings that can't be recorded" {
  on_empty_disk(() => {
    expect run_command("init m") == refusal("a match needs at least one language")
    expect run_command("init m en en") == refusal("a language is named twice")
    expect run_command("init m en --bits 24 --block-samples 3")
      == refusal("a block has to be an even number of bytes")
    for arguments in ["../en", "markers", "en --bits 8", "en --rate 0"] {
      expect run_command("init m {arguments}").exit_code == 2
    }

    expect read_file("m/match.json") is none
  })
}

const too_many_blocks =
  "a match of over 200000000 blocks in all its languages is too large to repair"

test "init refuses a match that's too large to repair, and says how many hours fit" {
  on_empty_disk(() => {
    expect run_command("init m en hi --block-samples 48")
      == refusal("{too_many_blocks}: the largest --max-hours that fits is 27")
    expect not main_host().edit_disk(disk => disk.is_folder("m"))
    expect run_command("init m en hi --block-samples 48 --max-hours 27") == CommandResult {}
  })
}

test "init accepts exactly 200,000,000 blocks, and asks for larger ones if no hour fits" {
  on_empty_disk(() => {
    expect run_command("init m en hi --rate 250001 --block-samples 9 --max-hours 1")
      == refusal("{too_many_blocks}: not even an hour fits, so raise --block-samples")
    expect run_command("init m en hi --rate 250000 --block-samples 9 --max-hours 1")
      == CommandResult {}
  })
}
