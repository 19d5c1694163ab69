// Finds what several surveyed pages had in common, since that can't tell one from another.
import ./pages { Contents, Page, Pages }
import ./redirects { PageAddress, split_last_name }
import ./successors { is_look_alike, name_in, were_shared }

pub type Duplicates { contents: Set<Contents>, contents_and_times: Set<(Contents, i128)> }

pub spec fn are_duplicates(duplicates: Duplicates, before: Pages) -> Bool {
  (every contents: Contents {
    duplicates.contents.has(contents) == were_shared(contents, before)
  })
    and every page: Page {
      duplicates.has_look_alike(page) == is_look_alike(page, before)
    }
}

pub fn find_duplicates(before: Pages) -> Duplicates {
  claim are_duplicates(result, before)

  Duplicates {
    contents: repeated(before, page => page.contents),
    contents_and_times: repeated(before, page => (page.contents, page.modified)),
  }
}

// Whether a copy of another surveyed page would pass for this one, if it were given its number.
pub fn Duplicates.has_look_alike(self, page: Page) -> Bool {
  page.born is none and @contents_and_times.has((page.contents, page.modified))
}

// Whether these contents are too little to show that the page at `from` went to `to`.
pub fn Duplicates.cast_doubt(self, contents: Contents, from: PageAddress, to: PageAddress) -> Bool {
  @contents.has(contents) and not (contents is :hashed(_) and name_of(from) == name_of(to))
}

fn name_of(address: PageAddress) -> [u8] {
  claim result == name_in(address)

  (_, name) = split_last_name(address) else panic("an address begins with a slash")
  name
}

// Returns the keys that more than one page has.
fn repeated<K: Key + Copy + Owned>(pages: Pages, key_of: fn(Page) -> K) -> Set<K> {
  var seen = Set<K>(), again = Set<K>()
  for _, page in pages {
    invariant every key: K {
      seen.has(key) == any first, one in pages { not _rest.has(first) and key_of(one) == key }
    }

    invariant every key: K {
      again.has(key) == any first, one in pages {
        not _rest.has(first) and key_of(one) == key and any second, other in pages {
          second != first and not _rest.has(second) and key_of(other) == key
        }
      }
    }

    if not seen.add(key_of(page)) { again.add(key_of(page)) }
  }

  again
}
