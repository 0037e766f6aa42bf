// An open folder follows no links, so those that stay inside it are looked up beforehand.
import file_details
import io

pub type Links { targets: Map<Text, Text> = Map() }

pub fn Links.new() -> Links { Links {} }

pub fn Links.find(path: Path, top: io.Folder) -> Links {
  var links = Links {}
  for entry in top.list() {
    if entry.stat.kind != :link { continue }

    // A link that leads out, or nowhere, only fails a command that uses it.
    target = file_details.resolve_inside_text(path, entry.name, :follow) catch _ { continue }
    links.targets[entry.name] = target
  }

  links
}

// Returns the name that a link leads to, or any other name as it is.
pub fn Links.follow(self, name: Str) -> Text { @targets.get(name) else name }
