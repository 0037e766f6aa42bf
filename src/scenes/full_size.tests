// Helpers for a match in one language, whose blocks are of the default size.
import io
import server/scenarios { CommandResult, main_host, run_command }
import ../main { on_empty_disk }
import ../packets
import ./matches { samples_of, set_feed }

// The disk loses or keeps a page of 4,096 bytes at a time, and all the blocks of a tiny match share
// one page. Blocks of the default size each have a page of their own, and share two more.
pub fn with_full_size_match(scene: fn()) {
  on_empty_disk(() => {
    expect run_command("init m en") == CommandResult {}
    set_feed("markers", "")
    scene()
  })
}

pub const full_size = 9600

fn full_size_block(letter: Str) -> Text { letter.replace(".", "\0").repeat(full_size) }

// Has the feed send a block that's full of each letter, except where there's a space.
pub fn feed_letters(letters: Str) {
  var bytes = List<u8>()
  for block, letter in letters.bytes {
    if letter != ' ' {
      bytes.extend(packets.encode(u64(block), full_size_block("{Char(letter)}")))
    }
  }

  set_feed("en", bytes)
}

// Shows the letter that fills each block of the track, or ? for a block that's mixed or cut short.
pub fn letters_heard() -> Text {
  var letters = ""
  track = samples_of("en")
  for block in track.bytes.chunks(full_size) {
    letters.push(if block == List.filled(full_size, block[0]) { block[0] } else { '?' })
  }

  letters
}

// After a failed sync the program copies the track. If a second fault stops it, the operator has
// to, and has only the log to go by.
pub fn copy_track_if_owed(outcome: CommandResult) {
  if outcome.stderr.contains("replace the track with a copy")
      and not outcome.stderr.contains("the copy is made") {
    main_host().run_function(() => io.copy_file("m/en.wav", "m/en.wav") catch e { panic("{e}") })
  }
}
