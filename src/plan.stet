// Compares a knowledge base before and after, and works out its redirects.
//
// The claims on `make_plan` are what the program promises about pages. They're grouped by the rules
// of NOTES.md, and the terms that only they use are defined below it.
part proofs/plan

import ./fates { Candidates, Fate, Findings }
import ./matching
import ./pages { Page, Pages }
import ./redirecting { is_possible_successor, meets_no_stranger, table_for }
import ./redirects { PageAddress, Table }
import ./right_fates { are_edited, is_right, is_right_by_tracing }
import ./skipping { Skipped }
import ./successors {
  has_newcomer, is_clear_successor, is_evidently, is_look_alike, is_own_file, is_renamed,
  is_renamed_to, is_same_file, is_still_at, is_successor, is_successor_by_lines, is_traced,
  is_unedited, keeps_text, name_in, were_shared,
}

pub data Plan { findings: Findings, redirects: Table }

// The skipped pages aren't in `before` or `after`, and only matter to the table.
pub fn make_plan(before: Pages, after: Pages, skipped: Skipped = Skipped {}) -> Plan {
  proved require skipped.is_apart_from(before) and skipped.is_apart_from(after)

  // Rule 1: a bookmark goes to its page's new home in one step.

  // Every page that moved is sent to its new home.
  claim every address, fate in result.findings.fates {
    if fate is :moved(to) { result.redirects.destination(address) == to }
  }

  // A bookmark that would break follows its page's file.
  claim every address, was in before {
    every to, now in after {
      if is_plain_rename(address, was, to, now, before, after) {
        result.redirects.destination(address) == to
      }
    }
  }

  // It does so too if another surveyed page took its address.
  claim every address, was in before {
    every to, _ in after {
      if is_displaced_to(address, was, to, before, after) {
        result.redirects.destination(address) == to
      }
    }
  }

  // If the file is gone, it follows the contents.
  claim every address, was in before {
    every to, now in after {
      if is_plain_copy(address, was, to, now, before, after) {
        result.redirects.destination(address) == to
      }
    }
  }

  // Rule 2: a page that stayed put is never redirected, and no rule hides a new one.

  // A page isn't redirected if its address has the same file.
  claim every address, was in before {
    if after.get(address) is some(now) and is_same_file(was, now) {
      result.redirects.destination(address) == address
    }
  }

  // Nor is it with the same contents, unless its file moved and a surveyed duplicate took its
  // place.
  claim every address, was in before {
    if after.get(address) is some(now) and was.contents == now.contents {
      result.redirects.destination(address) == address
        or (is_renamed(was, before, after) and is_unedited(now, before))
    }
  }

  // No rule hides a page, unless its address belongs to one that moved. From this, report.stet
  // proves the warning of rule 8.
  claim every address, _ in after {
    result.findings.fates.get(address) is some(:moved(_))
      or result.redirects.destination(address) == address
  }

  // No rule hides a skipped page.
  claim every address, _ in skipped.after { result.redirects.destination(address) == address }

  // Rule 3: a file number alone is no proof of a move.

  // A bookmark is only redirected to a page with the same contents, the same number and birth, or
  // one of its page's own lines. So a template won't do either (rule 10).
  claim every address, was in before {
    every other, now in after {
      if other != address and result.redirects.destination(address) == other {
        is_evidently(was, now) or has_own_line(now, address, before)
      }
    }
  }

  // A number with no birth never chooses among pages that were alike. Whatever one of them is
  // traced to, each of the others that's missing may have become too.
  claim every address, was in before {
    every other, twin in before {
      if are_alike_with_no_birth(was, twin)
          and is_traced(address, was, before, after)
          and not after.has(other) {
        every to, _ in after {
          if may_have_become(to, address, result.findings) {
            may_have_become(to, other, result.findings)
          }
        }
      }
    }
  } by {
    look_alikes_share_successors(address, other, before, after, result.findings)
  }

  // Rule 4: the editors are told of each unmatched page, and nobody is sent to an unrelated one.

  // Each page is rightly called stayed, moved, vanished or ambiguous.
  claim every address, was in before {
    result.findings.fates.get(address) is some(fate)
      and is_right(fate, address, was, before, after, result.findings.candidates)
  }

  // A bookmark isn't redirected to any page but one of its possible successors.
  claim every address, was in before {
    every other, _ in after {
      if other != address and result.redirects.destination(address) == other {
        is_successor(other, was, before, after)
          or is_successor_by_lines(other, address, was, before, after)
      }
    }
  }

  // That's so for a browser too, which asks again, unless its page took a moved page's address.
  claim every address, was in before {
    every other, _ in after {
      if other != address and result.redirects.landing(address) == other {
        is_successor(other, was, before, after)
          or is_successor_by_lines(other, address, was, before, after)
          or replaced_a_moved_page(address, result.findings)
      }
    }
  }

  // Nor is it redirected to a skipped page, with the same exception for a browser.
  claim every address, _ in before {
    every other, _ in skipped.after {
      result.redirects.destination(address) != other
        and (result.redirects.landing(address) != other
          or replaced_a_moved_page(address, result.findings))
    }
  }

  // A skipped page's bookmark is never redirected to an unrelated page.
  claim meets_no_stranger(result.redirects, skipped.before, after)
  claim meets_no_stranger(result.redirects, skipped.before, skipped.after)

  // Rule 9: lines are the last resort.

  // They make no difference to a page that's traced, or to one that was surveyed without any.
  claim every address, was in before {
    if is_traced(address, was, before, after) or was.lines.is_empty() {
      result.findings.fates.get(address) is some(fate)
        and is_right_by_tracing(
          fate, address, was, before, after, result.findings.candidates.by_clue,
        )
    }
  }

  // They never hide a page, since its address is only redirected to the old file or contents.
  claim every address, _ in after {
    result.redirects.destination(address) == address
      or (before.get(address) is some(was)
        and after.get(result.redirects.destination(address)) is some(now)
        and is_evidently(was, now))
  }

  // Rule 10: a page is only found by its lines in one that keeps its text.

  // `is_right`, above, says which page that is. The editors can check every such move.
  claim are_edited(result.findings, before, after)

  // Rule 11: shared contents alone never move a link, an empty file or a page under another name.

  claim every address, was in before {
    every other, twin in before {
      if other != address
          and was.contents == twin.contents
          and result.findings.fates.get(address) is some(:moved(to))
          and (was.contents is :link(_) | :empty(_) or name_in(to) != name_in(address)) {
        is_renamed_to(to, was, before, after)
          or is_successor_by_lines(to, address, was, before, after)
      }
    }
  }

  // Rule 12: skipped folders make no difference to any other page's fate.

  // `is_right`, above, doesn't look at a skipped page, and it has no fate of its own to list.
  claim every address, _ in skipped.before { not result.findings.fates.has(address) }

  findings = matching.find_pages(before, after)
  redirects = table_for(findings, after, skipped)
  prove every address, was in before {
    every to, _ in after {
      if is_sure_move(to, address, was, before, after) { redirects.destination(address) == to }
    }
  } by {
    fate = findings.fates[address]
    sure_move_is_found(fate, to, address, was, before, after, findings.candidates)
  }

  proof sure_moves(before, after)
  proof keepers_have_own_lines(before, after)
  Plan { findings, redirects }
}

// The bookmark would break, and its page's file has just one name now, which is new. The file can
// be told from the others.
spec fn is_plain_rename(
  address: PageAddress,
  was: Page,
  to: PageAddress,
  now: Page,
  before: Pages,
  after: Pages,
) -> Bool {
  not after.has(address)
    and not before.has(to)
    and is_own_file(was, now, before)
    and every other, page in after { other == to or not is_same_file(was, page) }
}

// Another surveyed page took the address, however alike the two are. The page's own file has a
// birth, and just one name now.
spec fn is_displaced_to(
  address: PageAddress,
  was: Page,
  to: PageAddress,
  before: Pages,
  after: Pages,
) -> Bool {
  after.get(address) is some(occupant)
    and is_unedited(occupant, before)
    and was.born is not none
    and is_renamed_to(to, was, before, after)
    and every other, page in after { other == to or not is_same_file(was, page) }
}

// The bookmark would break, its page's file is gone, and just one new file has the contents. A
// duplicate also has to be a file with text, and keep its name.
spec fn is_plain_copy(
  address: PageAddress,
  was: Page,
  to: PageAddress,
  now: Page,
  before: Pages,
  after: Pages,
) -> Bool {
  not after.has(address)
    and not before.has(to)
    and was.contents == now.contents
    and (not were_shared(was.contents, before)
      or (was.contents is :hashed(_) and name_in(to) == name_in(address)))
    and (every _, page in before { not is_same_file(page, now) })
    and every other, page in after { other == to or not is_evidently(was, page) }
}

// `now` has a line that only the page at `address` had in the survey.
spec fn has_own_line(now: Page, address: PageAddress, before: Pages) -> Bool {
  any line in now.lines {
    every from, page in before { page.lines.has(line) == (from == address) }
  }
}

spec fn are_alike_with_no_birth(was: Page, twin: Page) -> Bool {
  was.born is none
    and twin.born is none
    and was.contents == twin.contents
    and was.modified == twin.modified
}

spec fn may_have_become(to: PageAddress, address: PageAddress, findings: Findings) -> Bool {
  findings.fates.get(address) is some(fate)
    and (fate == :moved(to) or is_possible_successor(to, fate, findings))
}

// The page moved to an address that another moved page left.
spec fn replaced_a_moved_page(address: PageAddress, findings: Findings) -> Bool {
  findings.fates.get(address) is some(:moved(to)) and findings.fates.get(to) is some(:moved(_))
}
