// Replaces a track with a copy of itself, after a failed sync in a recording or a recovery.
//
// If a sync fails, the space that the file had just gained may lose all that's ever written to it,
// though later syncs succeed. Recovery frees such space by cutting the file at its last sound. In a
// gap before that, only a new copy of the file frees it.
import cores
import io
import ./folder { Folder }
import ./log_queue

pub fn replace_with_copy(folder: Folder, language: Str) {
  claim never uses files except [files.read, io.Folder.copy_file]
  claim before io.Folder.copy_file(_, from, to) { from == to }

  // Nothing can be said after a kill, so the operator hears of the copy before it starts. If the
  // log is stuck, the copy goes ahead, since a longer wait only leaves more time for a kill.
  claim before log_queue.flush() { log_queue.vital called }
  claim before io.Folder.copy_file(_, _, _) { log_queue.flush returned _ }

  name = folder.track(language)
  log_queue.vital("{folder.top.name_of(name)}: a sync failed, so the track is being copied")
  log_queue.vital(
    "replace the track with a copy of itself before recording again, unless this finishes"
  )
  _ = log_queue.flush()
  cores.without_blocking(() => copy_in_place(folder.top, name)) catch e {
    log_queue.vital("the copy failed: {e}")
    return
  }

  log_queue.vital("{folder.top.name_of(name)}: the copy is made")
}

// A copy that can't fit isn't begun, since filling the disk would stop the other feeds.
fn copy_in_place(top: io.Folder, name: Str) {
  file = top.open(name)
  if Disk.free_space(file.handle) is :ok(room) and room < file.size() { fail file.error(:full) }
  top.copy_file(name, name)
}
