// Why the right fates protect a bookmark from harm.
part of plan

spec fn is_sure_move(
  to: PageAddress,
  address: PageAddress,
  was: Page,
  before: Pages,
  after: Pages,
) -> Bool {
  is_clear_successor(to, address, was, before, after)
    and not is_still_at(address, was, before, after)
    and not has_newcomer(address, before, after)
}

proof fn sure_move_is_found(
  fate: Fate,
  to: PageAddress,
  address: PageAddress,
  was: Page,
  before: Pages,
  after: Pages,
  candidates: Candidates,
) {
  require is_right(fate, address, was, before, after, candidates)
  require is_sure_move(to, address, was, before, after)
  claim fate == :moved(to)

  prove is_traced(address, was, before, after)

  if fate is :ambiguous(:clue(clue)) {
    group = candidates.by_clue[clue]
    prove is_successor(group.keys()[0], was, before, after)
    prove is_successor(group.keys()[1], was, before, after)
  }
}

proof fn sure_moves(before: Pages, after: Pages) {
  claim every address, was in before {
    every to, now in after {
      if not after.has(address)
          and not before.has(to)
          and is_own_file(was, now, before)
          and every other, page in after { other == to or not is_same_file(was, page) } {
        is_sure_move(to, address, was, before, after)
      }
    }
  }

  claim every address, was in before {
    every to, _ in after {
      if after.get(address) is some(occupant)
          and is_unedited(occupant, before)
          and was.born is not none
          and is_renamed_to(to, was, before, after)
          and every other, page in after { other == to or not is_same_file(was, page) } {
        is_sure_move(to, address, was, before, after)
      }
    }
  }

  claim every address, was in before {
    every to, now in after {
      if not after.has(address)
          and not before.has(to)
          and was.contents == now.contents
          and (not were_shared(was.contents, before)
            or (was.contents is :hashed(_) and name_in(to) == name_in(address)))
          and (every _, page in before { not is_same_file(page, now) })
          and every other, page in after { other == to or not is_evidently(was, page) } {
        is_sure_move(to, address, was, before, after)
      }
    }
  }
}

proof fn keepers_have_own_lines(before: Pages, after: Pages) {
  claim every address, _ in before {
    every to, now in after {
      if keeps_text(to, address, before, after) {
        any line in now.lines {
          every from, page in before { page.lines.has(line) == (from == address) }
        }
      }
    }
  }
}
