// Finds the present pages that keep a surveyed page's text.
//
// Only a page's own lines count, so a line leads to one surveyed page at most. That keeps the work
// in step with the amount of text, however many pages share a template.
part proofs/keepers

import ./lines { Line }
import ./pages { Page, Pages }
import ./redirects { PageAddress }
import ./successors { is_own_line, keeps_text, own_lines_in }

// How many of a surveyed page's own lines a present page has, and how many there were.
pub data Share { kept: Int, own: Int }

// The present pages that keep one page's text.
pub type Keepers = Map<PageAddress, Share>

// Whose own line each line is. There are millions, so the addresses are borrowed.
type Owners = Map<Line, [u8]>

const fewest_kept = 3

pub spec fn is_share(
  share: Share,
  to: PageAddress,
  address: PageAddress,
  before: Pages,
  after: Pages,
) -> Bool {
  before.get(address) is some(was)
    and after.get(to) is some(now)
    and share.kept == own_lines_in(now, address, before)
    and share.own == own_lines_in(was, address, before)
}

pub spec fn are_keepers(
  keepers: Keepers,
  address: PageAddress,
  before: Pages,
  after: Pages,
) -> Bool {
  keepers.size > 0
    and (every to: PageAddress { keepers.has(to) == keeps_text(to, address, before, after) })
    and every to, share in keepers { is_share(share, to, address, before, after) }
}

// Returns the keepers of each of the `sought` pages that has any.
pub fn find_keepers(
  sought: Set<PageAddress>,
  before: Pages,
  after: Pages,
) -> Map<PageAddress, Keepers> {
  proved require every address in sought { before.has(address) }
  claim every address, keepers in result {
    sought.has(address) and are_keepers(keepers, address, before, after)
  }

  claim every address in sought {
    every to, _ in after {
      if keeps_text(to, address, before, after) { result.has(address) }
    }
  }

  owners = index_owners(sought, before)
  own_counts = count_own_lines(sought, before, owners)
  var found = Map<PageAddress, Keepers>()
  for to, now in after {
    invariant every _, keepers in found { keepers.size > 0 }
    invariant every address: PageAddress, other: PageAddress {
      if listed_share(other, address, found) is some(share) {
        not _rest.has(other)
          and sought.has(address)
          and keeps_text(other, address, before, after)
          and is_share(share, other, address, before, after)
      } else {
        _rest.has(other) or not sought.has(address) or not keeps_text(other, address, before, after)
      }
    }

    proof owners_count_right(now, owners, sought, before)
    add_keeper(edit found, to, texts_kept_by(now, owners, own_counts))
  }

  prove every address, keepers in found {
    listed_share(keepers.keys()[0], address, found) is not none
  }

  prove every address, keepers in found {
    every to: PageAddress { keepers.get(to) == listed_share(to, address, found) }
  }

  found
}

fn index_owners(sought: Set<PageAddress>, before: Pages) -> Owners {
  proved require every address in sought { before.has(address) }
  claim are_owners(result, sought, before)

  var owners = Owners()
  for address in sought {
    invariant are_holders(owners, sought, before)
    invariant every done in sought {
      _rest.has(done) or every line in before[done].lines { owners.has(line) }
    }

    spec earlier = owners
    for at, line in before[address].lines {
      invariant are_holders(owners, sought, before)
      invariant every done, _ in earlier { owners.has(done) }
      invariant every done in before[address].lines[..at] { owners.has(done) }

      owners[line] = address
    }
  }

  for address, was in before {
    invariant are_holders(owners, sought, before)
    invariant has_own_lines(owners, sought, before)
    invariant every other, page in before {
      _rest.has(other) or every line in page.lines { not is_disputed(line, other, owners) }
    }

    spec earlier = owners
    for at, line in was.lines {
      invariant has_own_lines(owners, sought, before)
      invariant every left, owner in owners { is_owner(owner, left, earlier) }
      invariant every done in was.lines[..at] { not is_disputed(done, address, owners) }

      if owners.get(line) is some(owner) and owner != address { _ = owners.swap_remove(line) }
    }
  }

  owners
}

fn count_own_lines(sought: Set<PageAddress>, before: Pages, owners: Owners) -> Map<[u8], Int> {
  proved require every address in sought { before.has(address) }
  proved require are_owners(owners, sought, before)
  claim every address in sought {
    result.get(address) == own_lines_in(before[address], address, before)
  }

  var counts = Map<[u8], Int>()
  for address in sought {
    invariant every done in sought {
      _rest.has(done) or counts.get(done) == own_lines_in(before[done], done, before)
    }

    proof count_same(
      before[address].lines,
      line => owners.has(line),
      line => is_own_line(line, address, before),
    )
    counts[address] = before[address].lines.count(line => owners.has(line))
  }

  counts
}

// Returns the surveyed pages whose text is in this one.
fn texts_kept_by(page: Page, owners: Owners, own_counts: Map<[u8], Int>) -> Map<[u8], Share> {
  claim every address: PageAddress {
    kept = owned_lines_in(page, address, owners)
    if result.get(address) is some(share) {
      share.kept == kept
        and own_counts.get(address) == share.own
        and kept >= 3
        and 2 * kept > share.own
    } else {
      kept < 3 or (own_counts.get(address) is some(own) and 2 * kept <= own)
    }
  }

  var counts = Map<[u8], Int>()
  for at, line in page.lines {
    invariant every address: PageAddress {
      (counts.get(address) else 0)
        == page.lines[..at].count(done => is_owner(address, done, owners))
    }

    if owners.get(line) is some(owner) { counts.increment(owner) }
  }

  var shares = Map<[u8], Share>()
  for address, kept in counts {
    own = own_counts[address]
    if kept >= fewest_kept and kept > own / 2 { shares[address] = Share { kept, own } }
  }

  shares
}

fn add_keeper(edit found: Map<PageAddress, Keepers>, to: PageAddress, shares: Map<[u8], Share>) {
  proved require every _, keepers in found { keepers.size > 0 }
  claim every _, keepers in found { keepers.size > 0 }
  claim every address: PageAddress, other: PageAddress {
    listed_share(other, address, found)
      == if other == to and shares.has(address) {
        shares.get(address)
      } else {
        listed_share(other, address, old found)
      }
  }

  for address, share in shares {
    invariant every _, keepers in found { keepers.size > 0 }
    invariant every from: PageAddress, other: PageAddress {
      listed_share(other, from, found)
        == if other == to and shares.has(from) and not _rest.has(from) {
          shares.get(from)
        } else {
          listed_share(other, from, old found)
        }
    }

    found.get_or_insert(copy address, Map())[to] = share
  }
}
