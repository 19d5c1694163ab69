// Compares a knowledge base before and after, and works out its redirects.
part proofs/plan

import ./fates { Candidates, Fate, Findings }
import ./matching
import ./pages { Page, Pages }
import ./redirecting { is_possible_successor, meets_no_stranger, table_for }
import ./redirects { PageAddress, Table }
import ./right_fates { are_edited, is_right, is_right_by_tracing }
import ./skipping { Skipped }
import ./successors {
  has_newcomer, is_clear_successor, is_still_at, is_renamed, is_renamed_to, is_same_file,
  is_successor, is_successor_by_lines, is_traced, is_unedited, keeps_text, name_in, were_shared,
  is_own_file, is_evidently,
}

pub data Plan { findings: Findings, redirects: Table }

// The skipped pages aren't in `before` or `after`, and only matter to the table.
pub fn make_plan(before: Pages, after: Pages, skipped: Skipped = Skipped {}) -> Plan {
  proved require skipped.is_apart_from(before) and skipped.is_apart_from(after)

  // Each page is rightly called stayed, moved, vanished or ambiguous.
  claim every address, was in before {
    result.findings.fates.get(address) is some(fate)
      and is_right(fate, address, was, before, after, result.findings.candidates)
  }

  // Lines make no difference to a page that's traced, or to one that was surveyed without any.
  claim every address, was in before {
    if is_traced(address, was, before, after) or was.lines.is_empty() {
      result.findings.fates.get(address) is some(fate)
        and is_right_by_tracing(
          fate, address, was, before, after, result.findings.candidates.by_clue,
        )
    }
  }

  // The editors can check every move that rests on lines.
  claim are_edited(result.findings, before, after)

  // A bookmark that would break follows its page's file, if that has just one name now, and
  // can be told from the others.
  claim every address, was in before {
    every to, now in after {
      if not after.has(address)
          and not before.has(to)
          and is_own_file(was, now, before)
          and every other, page in after { other == to or not is_same_file(was, page) } {
        result.redirects.destination(address) == to
      }
    }
  }

  // It does so too if another surveyed page took its address, however alike the two are.
  claim every address, was in before {
    every to, _ in after {
      if after.get(address) is some(occupant)
          and is_unedited(occupant, before)
          and was.born is not none
          and is_renamed_to(to, was, before, after)
          and every other, page in after { other == to or not is_same_file(was, page) } {
        result.redirects.destination(address) == to
      }
    }
  }

  // If the file is gone, it follows the contents, if just one new file has them. A duplicate
  // also has to be a file with text, and keep its name.
  claim every address, was in before {
    every to, now in after {
      if not after.has(address)
          and not before.has(to)
          and was.contents == now.contents
          and (not were_shared(was.contents, before)
            or (was.contents is :hashed(_) and name_in(to) == name_in(address)))
          and (every _, page in before { not is_same_file(page, now) })
          and every other, page in after { other == to or not is_evidently(was, page) } {
        result.redirects.destination(address) == to
      }
    }
  }

  // Every page that moved is sent to its new home.
  claim every address, fate in result.findings.fates {
    if fate is :moved(to) { result.redirects.destination(address) == to }
  }

  // A page that stayed put is never redirected.
  claim every address, was in before {
    if after.get(address) is some(now) and is_same_file(was, now) {
      result.redirects.destination(address) == address
    }
  }

  // Nor is one whose contents did, unless its file moved and a surveyed duplicate took its address.
  claim every address, was in before {
    if after.get(address) is some(now) and was.contents == now.contents {
      result.redirects.destination(address) == address
        or (is_renamed(was, before, after) and is_unedited(now, before))
    }
  }

  // No rule hides a page, unless its address belongs to one that moved.
  claim every address, _ in after {
    result.findings.fates.get(address) is some(:moved(_))
      or result.redirects.destination(address) == address
  }

  // Lines never hide a page, since its address is only redirected to the old file or contents.
  claim every address, _ in after {
    result.redirects.destination(address) == address
      or (before.get(address) is some(was)
        and after.get(result.redirects.destination(address)) is some(now)
        and is_evidently(was, now))
  }

  // No bookmark is redirected to an unrelated page, even one that has its page's file number or its
  // template.
  claim every address, was in before {
    every other, now in after {
      if other != address and result.redirects.destination(address) == other {
        is_evidently(was, now) or any line in now.lines {
          every from, page in before { page.lines.has(line) == (from == address) }
        }
      }
    }
  }

  // Nor is it redirected to any page but one of its possible successors.
  claim every address, was in before {
    every other, _ in after {
      if other != address and result.redirects.destination(address) == other {
        is_successor(other, was, before, after)
          or is_successor_by_lines(other, address, was, before, after)
      }
    }
  }

  // That's so for a browser too, which asks again, unless its page took a moved page's address.
  claim every address, was in before {
    every other, _ in after {
      if other != address and result.redirects.landing(address) == other {
        is_successor(other, was, before, after)
          or is_successor_by_lines(other, address, was, before, after)
          or (result.findings.fates.get(address) is some(:moved(to))
            and result.findings.fates.get(to) is some(:moved(_)))
      }
    }
  }

  // A number with no birth never chooses among pages that were alike. Whatever one of them is
  // traced to, each of the others that's missing may have become too.
  claim every address, was in before {
    every other, twin in before {
      if was.born is none
          and twin.born is none
          and was.contents == twin.contents
          and was.modified == twin.modified
          and is_traced(address, was, before, after)
          and not after.has(other) {
        every to, _ in after {
          if may_have_become(to, address, result.findings) {
            may_have_become(to, other, result.findings)
          }
        }
      }
    }
  }

  // Shared contents alone never make a link, an empty file or a page under another name count as
  // moved.
  claim every address, was in before {
    every other, twin in before {
      if other != address
          and was.contents == twin.contents
          and result.findings.fates.get(address) is some(:moved(to))
          and (was.contents is :link(_) | :empty(_) or name_in(to) != name_in(address)) {
        is_renamed_to(to, was, before, after)
          or is_successor_by_lines(to, address, was, before, after)
      }
    }
  }

  // A skipped page has no fate to count or list.
  claim every address, _ in skipped.before { not result.findings.fates.has(address) }

  // No rule hides a skipped page.
  claim every address, _ in skipped.after { result.redirects.destination(address) == address }

  // No other page's bookmark is redirected to one. Nor does a browser end up at one, unless its
  // page took a moved page's address.
  claim every address, _ in before {
    every other, _ in skipped.after {
      result.redirects.destination(address) != other
        and (result.redirects.landing(address) != other
          or (result.findings.fates.get(address) is some(:moved(to))
            and result.findings.fates.get(to) is some(:moved(_))))
    }
  }

  // A skipped page's bookmark is never redirected to an unrelated page.
  claim meets_no_stranger(result.redirects, skipped.before, after)
  claim meets_no_stranger(result.redirects, skipped.before, skipped.after)

  findings = matching.find_pages(before, after)
  redirects = table_for(findings, after, skipped)
  prove every address, was in before {
    every to, _ in after {
      if is_sure_move(to, address, was, before, after) { redirects.destination(address) == to }
    }
  } by {
    fate = findings.fates[address]
    sure_move_is_found(fate, to, address, was, before, after, findings.candidates)
  }

  proof sure_moves(before, after)
  proof keepers_have_own_lines(before, after)
  Plan { findings, redirects }
}

spec fn may_have_become(to: PageAddress, address: PageAddress, findings: Findings) -> Bool {
  findings.fates.get(address) is some(fate)
    and (fate == :moved(to) or is_possible_successor(to, fate, findings))
}
