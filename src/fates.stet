// What became of each surveyed page.
import ./keepers { Share }
import ./pages { Clue }
import ./redirects { PageAddress }

// The report lists the ambiguous pages under "Several possible successors".
pub type Fate =
  | stayed
  | moved(to: PageAddress)
  | ambiguous(Lead)  // It may be any of this lead's candidates, or a new file at its old address.
  | vanished

// What a page's possible successors were found by. Several pages can have one clue, but only the
// page that was surveyed at an address had its own lines.
pub type Lead = clue(Clue) | own_lines(of: PageAddress)

// For each clue, the present pages that a missing page with that clue may have become.
pub type ClueIndex = Map<Clue, Set<PageAddress>>

// The present pages that each lead points to.
pub data Candidates { by_clue: ClueIndex, by_lines: Map<PageAddress, Set<PageAddress>> = Map() }

pub data Findings {
  fates: Map<PageAddress, Fate>,
  candidates: Candidates,
  edited: Map<PageAddress, Share> = Map(),  // the moves that rest on a page's lines alone
}

pub fn Candidates.get(self, lead: Lead) -> read Set<PageAddress>? {
  match lead {
    :clue(clue) => @by_clue.get(clue)
    :own_lines(address) => @by_lines.get(address)
  }
}

// Takes the lead of one of the ambiguous fates.
pub fn Findings.possible_successors(self, lead: Lead) -> read Set<PageAddress> {
  @candidates.get(lead) else panic("an ambiguous page has candidates")
}
