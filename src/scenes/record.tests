// What `record` stores and refuses, when no file fails.
import server/scenarios { CommandResult, read_file, run_command }
import ../main { on_empty_disk }
import ../markers
import ./matches {
  feed_blocks, ledger_of, read_once_lines, samples_of, set_feed, stream, with_match,
}

with scenarios

test "record keeps the languages in step, through gaps and an early end" {
  with_match(() => {
    set_feed("en", stream([(0, "aaaa"), (1, "bbbb"), (3, "dddd")]))
    set_feed("hi", stream([(1, "BBBB")]))
    expect run_command("record m")
      == CommandResult { stderr: "recording from block 0\n{read_once_lines}stopped at block 4\n" }
    expect samples_of("en") == "aaaabbbb....dddd" and samples_of("hi") == "....BBBB........"

    set_feed("en", stream([(5, "ffff")]))
    set_feed("hi", stream([(2, "CCCC"), (4, "EEEE")]))
    expect run_command("record m").stderr
      == "recording from block 4\n{read_once_lines}stopped at block 6\n"
    expect samples_of("en") == "aaaabbbb....dddd....ffff"
    expect samples_of("hi") == "....BBBBCCCC....EEEE...."
  })
}

test "a position counts samples, whatever the channels and bits, up to the match's last" {
  on_empty_disk(() => {
    _ = run_command("init m en --channels 2 --bits 24 --block-samples 2 --rate 1 --max-hours 1")
    set_feed("en", stream([(1, "lllrrrLLLRRR")]))
    set_feed("markers", "in 2 4\nearly 1 4\nlate 3 5\nlast 3599 3600\npast 3599 3601\n")
    expect run_command("record m").exit_code == 0
    expect samples_of("en") == ".".repeat(2 * 6) + "lllrrrLLLRRR" + ".".repeat(3596 * 6)
    expect run_command("clips m").stdout == """
      ball   start  end   en
      early  1      4     -
      in     2      4     complete
      late   3      5     -
      last   3599   3600  -

      """
  })
}

test "record says what it refuses, and carries on" {
  with_match(() => {
    blocks = stream([(0, "aaaa"), (0, "XXXX"), (1 << 40, "YYYY"), (1 << 41, "ZZZZ"), (1, "bbbb")])
    set_feed("en", concat(["noise", blocks, "BLOK"]))
    expect run_command("record m").stderr == """
      recording from block 0
      {read_once_lines}"en": skipped 5 bytes that aren't a packet
      "en": refused block 0: already recorded
      "en": refused block 1099511627776 and 1 more: past the end of the match
      "en": skipped the last 4 bytes, which aren't a packet
      stopped at block 2

      """
    expect samples_of("en") == "aaaabbbb"
  })
}

test "each marker is saved once, and a ball that's bowled again gets another" {
  with_match(() => {
    set_feed("markers", "0.1 0 3\n0.1 0 3\nwide\n0.1 4 7\n9.9 0 999999999999\n0.2 8 1")
    for restart in [0, 4] {
      expect run_command("record m").stderr == """
        recording from block {restart}
        {read_once_lines}markers: refused wide: not a whole `BALL START END` line
        markers: refused ball 9.9: past the end of the match
        markers: refused "0.2 8 1": not a whole `BALL START END` line
        stopped at block 4

        """
    }

    saved = markers.decode(read_file("m/markers.txt") else panic("init makes the file"))
    expect saved.markers.map(marker => "{marker.ball} {marker.start} {marker.end}")
      == ["0.1 0 3", "0.1 4 7"]
  })
}

test "a signal that comes before the first read loses nothing that was waiting" {
  with_match(() => {
    feed_blocks([0, 2], [0])
    set_feed("markers", "0.1 0 2\n")
    expect run_command("record m").exit_code == 0

    feed_blocks([1, 3, 5], [2, 3])
    set_feed("markers", "0.2 4 8\n")
    outcome = simulate(replay: "sigterm(write, 6), order(40721836)", () => run_command("record m"))
    expect outcome.exit_code == 0 and ledger_of("en") == "####.#" and ledger_of("hi") == "#.##.."
  })
}
