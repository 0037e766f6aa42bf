// Helpers for the simulated machine that the scenes run on.
import io
import server/scenarios { CommandResult, main_host }

pub fn refusal(message: Str) -> CommandResult {
  CommandResult { exit_code: 1, stderr: "instep: {message}\n" }
}

// Returns the name and the bytes of each file in a folder, in the order of their names.
pub fn files_in(folder: Str) -> List<(Text, List<u8>)> {
  main_host().edit_disk(disk => {
    disk.files.keys().sorted().filter_map(path => {
      (copy try path.strip_prefix("{folder}/"), copy disk.files[path])
    })
  })
}

pub fn remove_file(path: Path) {
  main_host().run_function(() => io.remove(path) catch e { panic("{e}") })
}
