// Which fate is right for each page, given what successors.stet says it may have become.
//
// This is only for claims, and mustn't use the code that finds the fates, or one slip would change
// both.
import ./fates { Candidates, ClueIndex, Fate, Findings }
import ./keepers { is_share }
import ./pages { Clue, Page, Pages }
import ./redirects { PageAddress }
import ./successors {
  goes_by_lines, has_newcomer, has_successor, is_clear_successor, is_doubtful, is_still_at,
  is_successor, keeps_text,
}

// Only one fate is right for a page, so a move can't be missed, and nor can a possible successor.
pub spec fn is_right(
  fate: Fate,
  address: PageAddress,
  was: Page,
  before: Pages,
  after: Pages,
  candidates: Candidates,
) -> Bool {
  if goes_by_lines(address, was, before, after) {
    is_right_by_lines(fate, address, before, after, candidates)
  } else {
    is_right_by_tracing(fate, address, was, before, after, candidates.by_clue)
  }
}

// This doesn't look at any page's lines.
pub spec fn is_right_by_tracing(
  fate: Fate,
  address: PageAddress,
  was: Page,
  before: Pages,
  after: Pages,
  candidates: ClueIndex,
) -> Bool {
  if is_still_at(address, was, before, after) { return fate is :stayed }

  may_be_rewritten = has_newcomer(address, before, after)
  match fate {
    :stayed => may_be_rewritten and not has_successor(was, before, after)
    :vanished => not may_be_rewritten and not has_successor(was, before, after)
    :moved(to) => not may_be_rewritten and is_clear_successor(to, address, was, before, after)
    :ambiguous(lead) => lead is :clue(clue)
      and has_clue(was, clue)
      and candidates.get(clue) is some(group)
      and group.size >= 1
      and (group.size >= 2
        or may_be_rewritten
        or every to in group { is_doubtful(to, address, was, before, after) })
      and every to: PageAddress { group.has(to) == is_successor(to, was, before, after) }
  }
}

pub spec fn is_right_by_lines(
  fate: Fate,
  address: PageAddress,
  before: Pages,
  after: Pages,
  candidates: Candidates,
) -> Bool {
  if keeps_text(address, address, before, after) { return fate is :stayed }

  match fate {
    :stayed | :vanished => false
    :moved(to) => not after.has(address)
      and every other: PageAddress { keeps_text(other, address, before, after) == (other == to) }
    :ambiguous(lead) => candidates.get(lead) is some(group)
      and group.size >= (if after.has(address) { 1 } else { 2 })
      and every to: PageAddress { group.has(to) == keeps_text(to, address, before, after) }
  }
}

pub spec fn has_clue(page: Page, clue: Clue) -> Bool {
  clue == page.identity() or clue == :contents(page.contents)
}

pub spec fn are_genuine(candidates: ClueIndex, after: Pages) -> Bool {
  every clue, group in candidates {
    every address in group { after.get(address) is some(now) and has_clue(now, clue) }
  }
}

// The edited pages are just those that moved by their lines, each with the right counts.
pub spec fn are_edited(findings: Findings, before: Pages, after: Pages) -> Bool {
  (every address, share in findings.edited {
    findings.fates.get(address) is some(:moved(to)) and is_share(share, to, address, before, after)
  })
    and every address, was in before {
      findings.edited.has(address)
        == (findings.fates.get(address) is some(:moved(_))
          and goes_by_lines(address, was, before, after))
    }
}
