import system { FakeDisk, FakeLog }
import ./helpers { new_match }

with Fs, Disk, FileInfo, FileControl = FakeDisk.new(), Log = FakeLog.new()

test "a copy that can't fit takes none of the room that the other feeds need" {
  folder = new_match()
  (room, fits) = each((1, false), (4095, false), (10_000, true))
  Disk.free_bytes = room
  changes_before = Disk.changes_tried
  replace_with_copy(folder, "en")
  expect (Disk.changes_tried > changes_before) == fits
  expect Log.lines.any(line => line.starts_with("replace the track with a copy"))
  expect Log.lines.last() is some(verdict)
    and verdict.contains(if fits { "the copy is made" } else { "the copy failed" })
}
