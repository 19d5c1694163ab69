// Sets aside the pages in folders that are served with the rest, but aren't the editors' concern.
import ./pages { Pages }
import ./redirects { Address }

// These pages have no fate, and are nobody's successor, but the table still mustn't harm their
// readers.
pub data Skipped { before: Pages = Map(), after: Pages = Map() }

// Takes the pages that are below any of the folders out of both lists.
pub fn set_aside(edit before: Pages, edit after: Pages, folders: [Address]) -> Skipped {
  Skipped { before: take_below(edit before, folders), after: take_below(edit after, folders) }
}

fn take_below(edit pages: Pages, folders: [Address]) -> Pages {
  taken = pages.filter((address, _) => is_below(address, folders))
  if not taken.is_empty() { pages.retain((address, _) => not is_below(address, folders)) }
  taken
}

fn is_below(address: [u8], folders: [Address]) -> Bool {
  folders.any(folder => address.starts_with(folder))
}
