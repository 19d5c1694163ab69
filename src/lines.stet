// A page's lines, as fingerprints, so that a survey doesn't hold readable text.
import sha256

// The first 64 bits of a line's SHA-256. Surveys hold these, so that can't change.
pub type Line = u64

// They're in ascending order, since neither a page's own order nor its repeats count.
pub type Lines = List<Line> where every at in 1..it.size { it[at - 1] < it[at] }

// A larger file has no lines.
pub const most_bytes = 1_048_576

const padding = ascii_set(" \t\r")

pub fn lines_of(text: [u8]) -> Lines {
  if text.size > most_bytes or text.has(0) { return [] }

  var lines = List<Line>()
  for padded in text.split('\n') {
    line = padded.trim_chars(padding)
    if not line.is_empty() { lines.push(fingerprint(line)) }
  }

  lines.sort()
  lines.dedup()
  lines.shrink_to_fit()  // Every page's are kept, and most of a long list may have been repeats.
  lines
}

fn fingerprint(line: [u8]) -> Line {
  sha256.sha256(line).be64(0) else panic("a digest has 32 bytes")
}
