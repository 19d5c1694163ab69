// Sets aside the pages in folders that are served with the rest, but aren't the editors' concern.
import ./pages { Pages }
import ./redirects { Address, PageAddress }

// These pages have no fate, and are nobody's successor, but the table still mustn't harm their
// readers.
pub data Skipped { before: Pages = Map(), after: Pages = Map() }

// Each page is in `taken` if it's below one of the folders, and in `kept` if not. Neither has more.
pub spec fn is_split(pages: Pages, kept: Pages, taken: Pages, folders: [Address]) -> Bool {
  every address: PageAddress {
    if any folder in folders { address.starts_with(folder) } {
      taken.get(address) == pages.get(address) and not kept.has(address)
    } else {
      kept.get(address) == pages.get(address) and not taken.has(address)
    }
  }
}

// No address is both skipped and compared.
pub spec fn Skipped.is_apart_from(self, pages: Pages) -> Bool {
  every address, _ in pages { not @before.has(address) and not @after.has(address) }
}

// Takes the pages that are below any of the folders out of both lists.
pub fn set_aside(edit before: Pages, edit after: Pages, folders: [Address]) -> Skipped {
  claim is_split(old before, before, result.before, folders)
  claim is_split(old after, after, result.after, folders)
  claim result.is_apart_from(before) and result.is_apart_from(after)

  Skipped { before: take_below(edit before, folders), after: take_below(edit after, folders) }
}

fn take_below(edit pages: Pages, folders: [Address]) -> Pages {
  claim is_split(old pages, pages, result, folders)

  taken = pages.filter((address, _) => is_below(address, folders))
  if not taken.is_empty() { pages.retain((address, _) => not is_below(address, folders)) }
  taken
}

fn is_below(address: [u8], folders: [Address]) -> Bool {
  folders.any(folder => address.starts_with(folder))
}
