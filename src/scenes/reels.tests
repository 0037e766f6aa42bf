// Helpers for the tests of `export`: a match to export from, and a way to see what's in out/.
import server/scenarios { main_host, write_file }
import ../helpers { shown }
import ../main { on_empty_disk }
import ./machine { files_in }
import ./matches { write_lettered_settings, write_track }

// Hindi's block 3 is damaged, and its track ends partway through block 6.
pub fn with_crashed_match(scene: fn()) {
  on_empty_disk(() => {
    write_lettered_settings()
    write_track(
      "en",
      "EaEbEcEdEeEfEgEhEiEjEkElEmEnEoEpEqErEsEtEuEvEwExEyEzEAEBECEDEEEF",
      "3deabc08 9cf24bbd b91d4547 05b2a296 ef7448d7 4e6cbf62 831ecc75 3f10cdda",
    )
    write_track(
      "hi",
      "HaHbHcHdHeHfHgHhHiHjHkHlHm??HoHpHqHrHsHtHuHvHwHxHyHz",
      "5db51c97 fcadeb22 d942e5d8 65ed0209 8f2be848 2e331ffd e3416cea",
    )
    write_file(
      "m/markers.txt",
      "0.1 0 6 4a8f74c9\n0.3 24 34 f3d94d94\n0.2 10 19 d1ebb598\n0.3 17 22 56b40cde\n",
    )
    scene()
  })
}

// Shows each file in out/. For a finished reel, that's its samples, once its header is found true.
pub fn exported() -> List<(Text, Text)> {
  files_in("out").map(((name, bytes)) => {
    if not name.ends_with(".wav") { return (name, bytes.utf8_lossy()) }
    length = Int(bytes.le32(4092) else panic("a reel has a header"))
    expect bytes.le32(4) == bytes.size - 8 and bytes.size == 4096 + length + length % 2
    (name, shown(bytes))
  })
}

pub fn has_out() -> Bool { main_host().edit_disk(disk => disk.is_folder("out")) }

pub const two_balls = """
  reel of 15 samples (0:00:02.500)
  en: no silence
  hi: silence from 8 to 12

  ball  start  end  at  time         en        hi
  0.1   0      6    0   0:00:00.000  complete  complete
  0.2   10     19   6   0:00:01.000  complete  lacks 4

  """

pub const two_ball_files: List<(Text, Text)> = [
  ("cues.txt", two_balls),
  ("en.wav", "EaEbEcEdEeEfEkElEmEnEoEpEqErEs"),
  ("hi.incomplete.wav", "HaHbHcHdHeHfHkHl........HqHrHs"),
]
