// Whole examples whose bytes and checksums were worked out apart from the program.
import server/scenarios { read_file, read_file_bytes, run_command, start_command, write_file }
import ../main { on_empty_disk }
import ./machine { files_in, refusal, remove_file }
import ./matches { ledger_of, samples_of, write_lettered_settings, write_track }

with scenarios

// Unlike `packets.encode`, this takes the checksum as it's given.
fn packet(checksum: Str, number: u64, samples: Str) -> List<u8> {
  concat(["BLOK", checksum, number.le_bytes(), samples])
}

fn track_sizes() -> List<Int> {
  ["en", "hi"].filter_map(language => read_file_bytes("m/{language}.wav")?.size)
}

test "number needs only the settings" {
  on_empty_disk(() => {
    write_lettered_settings()
    process = start_command("number m --first-block 2", piped_input: "en2--aiven3--agexyz")
    expect process.wait_for_exit(1m) == 0 and process.stderr().contains("last 3 bytes")
    expect process.stdout_bytes() == packet("QhnN", 2, "en2--aiv") + packet("5Fg1", 3, "en3--age")
  })
}

test "a match is recorded from untidy feeds, and then needs no repair" {
  on_empty_disk(() => {
    write_lettered_settings()
    for name in ["markers.txt", "en.wav", "en.ledger", "hi.wav", "hi.ledger"] {
      write_file("m/{name}", "")
    }

    write_file("m/pipes/en", concat([
      packet("5Fg1", 3, "en3--age"),
      "noise",
      packet("UvhQ", 0, "en0--aaf"),
      packet("kdcQ", 0, "xx0--bse"),
      packet("4Wvh", 1, "en1--abg"),
      packet("Q9FB", 5400, "en0--bat"),
    ]))
    write_file("m/pipes/hi", concat([
      packet("3lv1", 2, "hi2"),
      packet("KRot", 1, "hi1--ane"),
      packet("trVZ", 0, "hi0--abk"),
    ]))
    write_file(
      "m/pipes/markers",
      "0.2 6 14\n0.1 0 8\n0.1 0 8\nwide\n0.2 12 16\n0.3 16 18\n9.9 0 21601\n",
    )

    outcome = run_command("record m")
    expect outcome.exit_code == 0 and outcome.stdout == ""
    expect outcome.stderr.contains("refused block 5400: past the end of the match")
    expect track_sizes() == [4136, 4136] and read_file("m/markers.txt")?.count("\n") == 4
    expect ledger_of("en") == "##.#." and ledger_of("hi") == "##..."
    recorded = files_in("m")

    expect run_command("recover m --end-at 4")
      == refusal("the earliest end is block 5: ball 0.3 ends at sample 18")
    expect files_in("m") == recorded

    recovery = run_command("recover m")
    expect recovery.exit_code == 0 and recovery.stdout == """
      restart at block 5 (sample 20)
      en: silence in block 2
      en: silence in block 4
      hi: silence in blocks 2-4

      ball  start  end  en        hi
      0.1   0      8    complete  complete
      0.2   6      14   -         -
      0.2   12     16   complete  -
      0.3   16     18   -         -

      """
    expect files_in("m") == recorded
  })
}

// English ends in a torn block. Hindi's block 1 is damaged, and so is the line of ball 0.3.
fn with_damaged_match(scene: fn()) {
  on_empty_disk(() => {
    write_lettered_settings()
    write_track("en", "en0-----en1-----en2-----torn", "952a9ae0 f01ed8d4 5f421e88")
    write_track("hi", "hi0-----hi1--??-hi2-----", "cb88b1bf aebcf38b 01e035d7")
    write_file(
      "m/markers.txt",
      "0.1 0 4 a48115e5\n0.2 3 9 9fd6add1\n0.3 4 80 d0fea272\n0.4 8 12 221f64f6\n",
    )
    scene()
  })
}

test "clips looks past damage, and recover sets it aside" {
  with_damaged_match(() => {
    balls = """
      ball  start  end  en        hi
      0.1   0      4    complete  complete
      0.2   3      9    complete  -
      0.4   8      12   complete  complete

      """
    damaged = files_in("m")
    clips = run_command("clips m")
    expect clips.exit_code == 0 and clips.stdout == balls and files_in("m") == damaged
    expect clips.stderr.contains("left out lines")

    recovery = run_command("recover m")
    expect recovery.exit_code == 0 and recovery.stderr.contains("hi.1.raw")
    expect recovery.stdout
      == "restart at block 3 (sample 12)\nen: no silence\nhi: silence in block 1\n\n{balls}"
    expect track_sizes() == [4120, 4120] and samples_of("hi") == "hi0-----........hi2-----"
    expect files_in("m/unverified").map(((name, bytes)) => (name, bytes.utf8_lossy()))
      == [("en.3.raw", "torn"), ("hi.1.raw", "hi1--??-"), ("markers.raw", "0.3 4 80 d0fea272\n")]
  })
}

test "recover repairs nothing if the format doesn't match its checksum" {
  with_damaged_match(() => {
    settings = read_file("m/match.json") else panic("the match has settings")
    write_file("m/match.json", settings.replace("}}", `}, "format_checksum": 3539481799}`))
    damaged = files_in("m")
    expect run_command("recover m")
      == refusal(`"m/match.json": the sample format has changed since init`)
    expect files_in("m") == damaged
  })
}

test "recover repairs nothing if a ledger is missing" {
  with_damaged_match(() => {
    remove_file("m/hi.ledger")
    damaged = files_in("m")
    expect run_command("recover m") == refusal(`"m/hi.ledger": no such file or folder`)
    expect files_in("m") == damaged
  })
}
