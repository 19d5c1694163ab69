// What became of each surveyed page.
import ./keepers { Share }
import ./pages { Clue }
import ./redirects { PageAddress }

// The report lists the ambiguous pages under "Several possible successors".
pub type Fate =
  | stayed
  | moved(to: PageAddress)
  | ambiguous(Clue)  // It may be any of this clue's candidates, or a new file at its old address.
  | vanished

// For each clue, the present pages that a missing page with that clue may have become.
pub type Candidates = Map<Clue, Set<PageAddress>>

pub data Findings {
  fates: Map<PageAddress, Fate>,
  candidates: Candidates,
  edited: Map<PageAddress, Share> = Map(),  // the moves that rest on a page's lines alone
}
