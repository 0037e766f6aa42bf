// Stores the markers that arrive in an inbox, by adding them to markers.txt.
import io
import ./folder { Folder }
import ./inbox
import ./log_queue
import ./markers { Marker }
import ./timeline { Format }

// The match's file of markers, and the ones that it has.
type MarkerFile { file: io.File, known: Set<Marker> }

fn MarkerFile.open(folder: Folder) -> MarkerFile {
  claim never uses files except [files.read, io.Folder.open_to_write]
  claim if succeeds {
    result.file.name == folder.top.name_of(folder.markers())
      and any io.File.read_all(opened, _) returned bytes {
        opened.name == result.file.name
          and every marker in result.known { markers.decode(bytes).markers.has(marker) }
      }
  }

  file = folder.top.open_to_write(folder.markers(), create: false)
  known = Set.of(markers.decode(file.read_all()).markers)
  MarkerFile { file, known }
}

// Saves the markers that are new, unless they end after the match does.
fn MarkerFile.add(edit self, arrived: [Marker], format: Format) {
  claim every marker in arrived {
    if succeeds
        and marker.end <= format.max_blocks() * format.block_samples
        and not (old @known).has(marker) {
      any append_markers(_, saved) returned _ { saved.has(marker) }
    }
  }

  // A marker only comes to count as a repeat by being saved.
  claim every marker in @known {
    if succeeds and not (old @known).has(marker) {
      any append_markers(_, saved) returned _ { saved.has(marker) }
    }
  }

  claim before append_markers(file, _) { file.name == old @file.name }

  match_end = format.max_blocks() * format.block_samples
  var fresh = List<Marker>()
  for done, marker in arrived {
    invariant every seen in @known { (old @known).has(seen) or fresh.has(seen) }
    invariant every earlier in arrived[..done] { earlier.end > match_end or @known.has(earlier) }

    if marker.end > match_end {
      log_queue.one_of_many("markers: refused ball {marker.ball}: past the end of the match")
    } else if @known.add(marker) {
      fresh.push(marker)
    }
  }

  if not fresh.is_empty() { append_markers(@file, fresh) }
}

fn append_markers(file: io.File, fresh: [Marker]) {
  // It only adds to the end, so the markers that were saved before stay as they are.
  claim never uses files except [io.File.add, io.File.sync]
  claim if succeeds {
    (any io.File.add(_, bytes) returned _ { bytes == markers.encode(fresh).bytes })
      and after io.File.add(_, _) returned _ { io.File.sync returned _ }
  }

  file.add(markers.encode(fresh))
  file.sync()
}

// Returns after the inbox's last arrival.
pub fn store_all(folder: Folder) {
  var saved = MarkerFile.open(folder), decoders = List<markers.Decoder>()
  while inbox.next() is some(arrivals) {
    var arrived = List<Marker>()
    for arrival in arrivals {
      decoders.grow_to(arrival.lane + 1, markers.Decoder.new())
      decoded = decoders[arrival.lane].add(arrival.bytes, arrival.has_hung_up)
      for line in decoded.bad_lines {
        log_queue.one_of_many("markers: refused {line}: not a whole `BALL START END` line")
      }

      arrived.append(decoded.markers)
    }

    saved.add(arrived, folder.format)
  }
}
