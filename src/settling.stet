// Settles the fates of the pages that couldn't be traced, by the pages that keep their lines.
part proofs/settling

import ./fates { ClueIndex, Fate, Findings }
import ./keepers { Keepers, are_keepers, find_keepers, is_share }
import ./pages { Page, Pages }
import ./redirects { PageAddress }
import ./right_fates { are_edited, is_right, is_right_by_lines, is_right_by_tracing }
import ./successors { goes_by_lines, is_traced }

pub fn settle_by_lines(take findings: Findings, before: Pages, after: Pages) -> Findings {
  proved require findings.edited.is_empty()
  proved require every address, _ in findings.fates { before.has(address) }
  proved require every address, was in before {
    findings.fates.get(address) is some(fate)
      and is_right_by_tracing(fate, address, was, before, after, findings.candidates.by_clue)
  }

  claim every address, _ in result.fates { before.has(address) }
  claim every address, was in before {
    result.fates.get(address) is some(fate)
      and is_right(fate, address, was, before, after, result.candidates)
  }

  claim are_edited(result, before, after)

  found = find_keepers(untraced_pages(findings, before, after), before, after)
  prove every address, was in before {
    found.has(address) == goes_by_lines(address, was, before, after)
  }

  spec traced = findings
  for address, keepers in found {
    invariant keeps_candidates(findings, traced)
    invariant every other: PageAddress {
      if found.has(other) and not _rest.has(other) {
        is_settled(other, findings, before, after)
      } else {
        is_left_alone(other, findings, traced)
      }
    }

    spec earlier = findings
    settle(edit findings, address, keepers, after)
    proof settled_rightly(address, keepers, findings, before, after)
    prove every other: PageAddress {
      if other != address and is_settled(other, earlier, before, after) {
        is_settled(other, findings, before, after)
      }
    }
  }

  prove every address, was in before {
    findings.fates.get(address) is some(fate)
      and is_right(fate, address, was, before, after, findings.candidates)
  } by {
    if not found.has(address) { still_right(address, was, findings, traced, before, after) }
  }

  findings
}

fn untraced_pages(findings: Findings, before: Pages, after: Pages) -> Set<PageAddress> {
  proved require every address, was in before {
    findings.fates.get(address) is some(fate)
      and is_right_by_tracing(fate, address, was, before, after, findings.candidates.by_clue)
  }

  claim every address: PageAddress {
    result.has(address)
      == (before.get(address) is some(was) and not is_traced(address, was, before, after))
  }

  var untraced = Set<PageAddress>()
  for address, was in before {
    proof untraced_is_right(
      findings.fates[address],
      address,
      was,
      before,
      after,
      findings.candidates.by_clue,
    )
    if is_untraced(findings.fates[address], was, after.get(address)) { untraced.add(address) }
  }

  untraced
}

// A page with no trace is said to have stayed if a new file has its address.
fn is_untraced(fate: Fate, was: Page, occupant: read Page?) -> Bool {
  match fate {
    :stayed => occupant?.identity() != was.identity() and occupant?.contents != was.contents
    :vanished => true
    :moved(_) | :ambiguous(_) => false
  }
}

fn settle(edit findings: Findings, address: PageAddress, keepers: Keepers, after: Pages) {
  proved require not findings.edited.has(address)
  claim follows_keepers(address, keepers, findings, after)
  claim every other: PageAddress {
    other == address or is_left_alone(other, findings, old findings)
  }

  claim keeps_candidates(findings, old findings)

  if keepers.has(address) {
    findings.fates[address] = :stayed
  } else if keepers.size == 1 and not after.has(address) {
    to = keepers.keys()[0]
    findings.fates[address] = :moved(to)
    findings.edited[address] = keepers[to]
  } else {
    findings.fates[address] = :ambiguous(:own_lines(address))
    findings.candidates.by_lines[address] = Set.of(keepers.keys())
  }
}
