// Makes a table that sends each moved page home, and misleads nobody.
//
// A page that's there now or that moved has a home, where the table has to send its address. Any
// other surveyed page is homeless. It costs no rule, unless a folder's rule would mislead its
// readers, at once or by way of another rule. Then it's held, which makes its own address its home,
// and the table is made again, since one rule may hold a whole folder of them.
//
// Three modules share the work:
// - compaction.stet makes the smallest table for some homes, and knows nothing of fates.
// - holding.stet searches for the pages to hold. It's built for speed, and isn't proved.
// - This one says who has a home and who is misled, and checks each table.
import ./compaction { Homes }
import ./fates { Fate, Findings }
import ./holding
import ./pages { Pages }
import ./redirects { Address, PageAddress, Table }
import ./skipping { Skipped }
import ./successors { is_evidently }

pub spec fn is_possible_successor(successor: PageAddress, fate: Fate, findings: Findings) -> Bool {
  fate is :ambiguous(lead) and findings.candidates.get(lead) is some(group) and group.has(successor)
}

// Each bookmark only leads to the same file or contents, whether in one step or for a browser.
pub spec fn meets_no_stranger(redirects: Table, bookmarked: Pages, present: Pages) -> Bool {
  every address, was in bookmarked {
    every other, now in present {
      if other != address
          and (redirects.destination(address) == other or redirects.landing(address) == other) {
        is_evidently(was, now)
      }
    }
  }
}

pub fn table_for(findings: Findings, after: Pages, skipped: Skipped) -> Table {
  proved require skipped.is_apart_from(after)
  proved require every address, _ in findings.fates {
    not skipped.before.has(address) and not skipped.after.has(address)
  }

  claim every address, fate in findings.fates {
    if fate is :moved(to) { result.destination(address) == to }
  }

  claim every address, _ in after {
    findings.fates.get(address) is some(:moved(_)) or result.destination(address) == address
  }

  claim every address, fate in findings.fates {
    every other, _ in after {
      if other != address and result.destination(address) == other {
        fate is :moved(_) or is_possible_successor(other, fate, findings)
      }
    }
  }

  claim every address, fate in findings.fates {
    every other, _ in after {
      if other != address and result.landing(address) == other {
        fate is :moved(_) or is_possible_successor(other, fate, findings)
      }
    }
  }

  claim every address, _ in skipped.after { result.destination(address) == address }
  claim every address, fate in findings.fates {
    every other, _ in skipped.after {
      if result.destination(address) == other or result.landing(address) == other {
        fate is :moved(_) or is_possible_successor(other, fate, findings)
      }
    }
  }

  claim meets_no_stranger(result, skipped.before, after)
  claim meets_no_stranger(result, skipped.before, skipped.after)

  // The search has a loop of its own, for its rounds. This one is the check that nobody is misled,
  // so that no claim has to trust the search. The first table usually passes, which saves starting
  // a search. Otherwise the second should, and there's only a third if the search missed a page.
  var homes = required_homes(findings, after, skipped)
  loop {
    invariant are_homes(homes, findings, after, skipped)

    redirects = compaction.smallest_table(homes)
    homeless =
      (findings.fates.keys() + skipped.before.keys()).filter(address => not homes.has(address))
    is_misleading = homeless.any(
      address => misleads(redirects.resolve(address), address, findings, after, skipped)
        or misleads(redirects.follow(address), address, findings, after, skipped)
    )
    if not is_misleading { return redirects }

    held = holding.pages_to_hold(
      homeless,
      homes,
      (to, address) => misleads(to, address, findings, after, skipped),
    )

    // The search only returns homeless pages, but that isn't proved. Picking them from `homeless`
    // shows that it can't overwrite the home of a page that moved.
    for address in homeless.filter(address => held.has(address)) {
      invariant are_homes(homes, findings, after, skipped)

      homes[address] = address
    }
  }
}

// Every page that's there or has moved has a home, and only one that moved has a new one.
spec fn are_homes(homes: Homes, findings: Findings, after: Pages, skipped: Skipped) -> Bool {
  (every address, _ in after { homes.has(address) })
    and (every address, _ in skipped.after { homes.has(address) })
    and (every address, fate in findings.fates {
      if fate is :moved(to) { homes.get(address) == to }
    })
    and every address, home in homes {
      home == address or findings.fates.get(address) is some(:moved(_))
    }
}

// The homes that any table has to respect, before a page is held.
fn required_homes(findings: Findings, after: Pages, skipped: Skipped) -> Homes {
  claim are_homes(result, findings, after, skipped)

  var homes = present_homes(after, skipped)
  for address, fate in findings.fates {
    if fate is :moved(to) { homes[address] = to }
  }

  homes
}

fn present_homes(after: Pages, skipped: Skipped) -> Homes {
  claim every address, _ in after { result.has(address) }
  claim every address, _ in skipped.after { result.has(address) }
  claim every address, home in result { home == address }

  var homes = Homes()
  for address, _ in after { homes[address] = address }
  for address, _ in skipped.after { homes[address] = address }
  homes
}

// Whether there's a page at `destination` that isn't a possible successor of the one that was
// surveyed at `address`. A skipped page has none, so only its own file or contents will do.
fn misleads(
  destination: Address,
  address: PageAddress,
  findings: Findings,
  after: Pages,
  skipped: Skipped,
) -> Bool {
  now = after.get(destination) else skipped.after.get(destination) else return false
  if skipped.before.get(address) is some(was) {
    return now.identity() != was.identity() and now.contents != was.contents
  }

  not (findings.fates[address] is :ambiguous(lead)
    and findings.possible_successors(lead).has(destination))
}
