// Why the right fates protect a bookmark from harm.
part of plan

spec fn is_sure_move(
  to: PageAddress,
  address: PageAddress,
  was: Page,
  before: Pages,
  after: Pages,
) -> Bool {
  is_clear_successor(to, address, was, before, after)
    and not is_still_at(address, was, before, after)
    and not has_newcomer(address, before, after)
}

proof fn sure_move_is_found(
  fate: Fate,
  to: PageAddress,
  address: PageAddress,
  was: Page,
  before: Pages,
  after: Pages,
  candidates: Candidates,
) {
  require is_right(fate, address, was, before, after, candidates)
  require is_sure_move(to, address, was, before, after)
  claim fate == :moved(to)

  prove is_traced(address, was, before, after)

  if fate is :ambiguous(:clue(clue)) {
    group = candidates.by_clue[clue]
    prove is_successor(group.keys()[0], was, before, after)
    prove is_successor(group.keys()[1], was, before, after)
  }
}

proof fn sure_moves(before: Pages, after: Pages) {
  claim every address, was in before {
    every to, now in after {
      if is_plain_rename(address, was, to, now, before, after)
          or is_displaced_to(address, was, to, before, after)
          or is_plain_copy(address, was, to, now, before, after) {
        is_sure_move(to, address, was, before, after)
      }
    }
  }
}

proof fn keepers_have_own_lines(before: Pages, after: Pages) {
  claim every address, _ in before {
    every to, now in after {
      if keeps_text(to, address, before, after) { has_own_line(now, address, before) }
    }
  }
}

proof fn look_alikes_share_successors(
  address: PageAddress,
  other: PageAddress,
  before: Pages,
  after: Pages,
  findings: Findings,
) {
  require before.has(address), before.has(other)
  require every from, was in before {
    findings.fates.get(from) is some(fate)
      and is_right(fate, from, was, before, after, findings.candidates)
  }

  claim if are_alike_with_no_birth(before[address], before[other])
      and is_traced(address, before[address], before, after)
      and not after.has(other) {
    every to, _ in after {
      if may_have_become(to, address, findings) { may_have_become(to, other, findings) }
    }
  }

  // Neither has a file of its own, so both go by their contents alone.
  if address != other and are_alike_with_no_birth(before[address], before[other]) {
    prove is_look_alike(before[address], before) and is_look_alike(before[other], before)
    prove every to: PageAddress {
      is_successor(to, before[address], before, after)
        == is_successor(to, before[other], before, after)
    }
  }
}
