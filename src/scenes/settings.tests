// What the commands make of match.json.
import server/scenarios { read_file, run_command, write_file }
import ../main { on_empty_disk }
import ./machine { refusal }
import ./matches { feed_blocks, samples_of, with_match }

with scenarios

test "settings that are missing or damaged are reported" {
  on_empty_disk(() => {
    expect run_command("number m --first-block 0")
      == refusal(`"m/match.json": no such file or folder`)

    _ = run_command("init m en")
    settings = read_file("m/match.json") else panic("init saves its settings")
    write_file("m/match.json", settings.replace("48000", "0"))
    expect run_command("number m --first-block 0")
      == refusal(`"m/match.json": "format.rate": must be 1 to 768000`)
  })
}

test "a changed sample format is refused, and the sound is still there once it's put back" {
  with_match(() => {
    feed_blocks([0, 1], [0, 1])
    expect run_command("record m").exit_code == 0

    settings = read_file("m/match.json") else panic("init saves its settings")
    write_file("m/match.json", settings.replace(`"block_samples": 2`, `"block_samples": 3`))
    outcome = run_command(each("recover m", "record m", "clips m"))

    write_file("m/match.json", settings)
    expect run_command("recover m").exit_code == 0
    expect samples_of("en") == "en:0en:1" and samples_of("hi") == "hi:0hi:1"
    expect outcome == refusal(`"m/match.json": the sample format has changed since init`)
  })
}

test "saved settings are read, with their checksum or from before they had one" {
  with_match(() => {
    // This is far more blocks than init accepts, but a match that exists still opens.
    format = `{"rate": 48000, "channels": 1, "bits": 16, "block_samples": 2, "max_hours": 168}`
    checksum = each(`, "format_checksum": 3374629262`, "")
    write_file("m/match.json", concat([`{"languages": ["en"], "format": `, format, checksum, "}"]))
    feed_blocks([0], [])
    expect run_command("record m").exit_code == 0 and samples_of("en") == "en:0"
  })
}
