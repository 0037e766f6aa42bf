// `number` turns raw samples into packets.
import server/scenarios { run_command, start_command }
import ../main { on_empty_disk }
import ../packets

with scenarios

test "number makes a packet of each whole block, and pads none" {
  on_empty_disk(() => {
    _ = run_command("init m en --block-samples 2 --max-hours 1")
    process = start_command("number m --first-block 7", piped_input: "aaaabbbbcc")
    expect process.wait_for_exit(1m) == 0
    expect process.stdout_bytes() == packets.encode(7, "aaaa") + packets.encode(8, "bbbb")
    expect process.stderr() == "left out the last 2 bytes, which don't fill a block\n"
  })
}
