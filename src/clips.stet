// Says, ball by ball, which languages have a complete clip.
import ./markers { Marker, in_match_order }
import ./repair { Finding }
import ./survey { Survey }
import ./timeline { BlockSamples }

// Whether the track has verified sound at this sample position.
spec fn is_heard(findings: [Finding], block_samples: BlockSamples, sample: Int) -> Bool {
  findings.get(sample / block_samples) is some(:sound(_))
}

pub spec fn is_all_heard(findings: [Finding], block_samples: BlockSamples, marker: Marker) -> Bool {
  every sample in marker.start..marker.end { is_heard(findings, block_samples, sample) }
}

fn is_complete(findings: [Finding], block_samples: BlockSamples, marker: Marker) -> Bool {
  claim result == is_all_heard(findings, block_samples, marker)

  first = marker.start / block_samples
  last = (marker.end - 1) / block_samples
  for block in first..(last + 1) {
    invariant every earlier in first..block { findings.get(earlier) is some(:sound(_)) }

    if findings.get(block) is not some(:sound(_)) {
      spec unheard = max(marker.start, block * block_samples)
      prove marker.start <= unheard < marker.end and not is_heard(findings, block_samples, unheard)
      return false
    }
  }

  true
}

// A ball, and for each language whether its clip is complete.
pub data Clip { marker: Marker, is_complete: List<Bool> }

// Returns a clip for each marker, in the order of the match.
pub fn clips(markers: [Marker], surveys: [Survey], block_samples: BlockSamples) -> List<Clip> {
  // A quick survey only believes the ledger, so it mustn't call anything complete.
  proved require every found in surveys { found.depth != :quick }

  claim result.size == markers.size
  claim every marker in markers {
    any clip in result { clip.marker == marker }
  }

  claim every clip in result {
    clip.is_complete.size == surveys.size and every at, found in surveys {
      clip.is_complete[at] == is_all_heard(found.findings, block_samples, clip.marker)
    }
  }

  in_match_order(markers).map(marker => Clip {
    marker,
    is_complete: surveys.map(found => is_complete(found.findings, block_samples, marker)),
  })
}
