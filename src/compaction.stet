// Boils a list of pages and their homes down to the smallest table that sends each one home.
//
// It's an election in each folder, from the deepest up. A page that keeps its name votes for its
// folder to be replaced by the one that it went to. A subfolder votes in the same way for each of
// its own winners. Whichever of them it inherits, it needs its fewest rules, and anything else
// costs it exactly one more, so counting votes is counting the rules that are saved.
import ./redirects { Address, PageAddress, Table }

// Where each page has to be sent. One that mustn't be redirected is its own home.
pub type Homes = Map<PageAddress, PageAddress>

// The votes for each folder that might replace a given one.
type Poll = Map<Address, Int>

// The polls of the folders at one depth.
type Level = Map<Address, Poll>

pub fn smallest_table(homes: Homes) -> Table {
  claim every page, home in homes { result.destination(page) == home }

  // The folders' rules only make the table small. The pages' own rules make it right.
  var redirects = folder_rules(homes)
  for page, home in homes { redirects.send(page, home) }
  redirects
}

fn folder_rules(homes: Homes) -> Table {
  var redirects = Table {}
  for level in hold_polls(homes) {
    for folder, poll in level {
      inherited = redirects.resolve(folder)

      // Sorting by whether it's another folder breaks a tie in favor of leaving addresses alone.
      winner = winners(poll).min_by(target => (target != folder, target[..])) else {
        panic("a poll starts with its first vote")
      }

      // A rule has to save more than itself. If it only breaks even, narrower rules do as well,
      // and catch fewer addresses that nobody surveyed.
      if poll[winner] > (poll.get(inherited) else 0) + 1 { redirects.rules[folder] = winner }
    }
  }

  redirects
}

// Returns the polls by depth, starting with the top folder's.
fn hold_polls(homes: Homes) -> List<Level> {
  var levels = List<Level>()
  for page, home in homes { vote(edit levels, page, home) }
  for depth in reverse 0..levels.size {
    for folder, poll in copy levels[depth] {
      for winner in winners(poll) { vote(edit levels, folder, winner) }
    }
  }

  levels
}

// Votes for the rule on the folder above `from` that would send it to `to`, if there's such a rule.
fn vote(edit levels: List<Level>, from: [u8], to: [u8]) {
  (folder, name) = split_last_name(from) else return
  (target, new_name) = split_last_name(to) else return
  if name != new_name { return }

  depth = folder.count(byte => byte == '/') - 1
  levels.grow_to(depth + 1, Map())
  levels[depth].get_or_insert(folder, Map()).increment(target)
}

fn winners(poll: Poll) -> List<Address> {
  most = poll.values().max()
  poll.filter_map((target, votes) => if votes == most { target } else { none })
}

// Splits /a/b into /a/ and b, and /a/b/ into /a/ and b/. Returns none for the top folder.
fn split_last_name(address: [u8]) -> ([u8], [u8])? {
  slash = try address[..address.size - 1].find_last('/')
  (address[..slash + 1], address[slash + 1..])
}
