// Searches for the homeless pages that have to be held, for redirecting.stet, which checks the
// answer.
//
// Holding the pages that one rule misleads can hand their folder to a rival rule that misleads
// others, and that can go on for hundreds of rounds. Making the whole table for each would take
// minutes. So a round recounts the election, follows just the routes that this changed, and only
// goes into the folders where they could still meet a page or a rule.
import ./compaction { Election, Homes }
import ./outline { Outline }
import ./redirects { Address, PageAddress, folders_above, most_redirects }

// The addresses that a browser is sent to, in order. If it isn't redirected, that's just its own.
type Route = List<Address>

type Search {
  homes: read Homes,
  homeless: Outline,
  all_pages: Outline,  // those with a home or without, and the homes themselves
  election: Election,
  held: Set<PageAddress> = Set(),
  routes: Map<Address, Route> = Map(),           // each folder's, when it was last followed
  watchers: Map<Address, Set<Address>> = Map(),  // whose routes depend on where an address is sent
}

// Holds all of the `homeless` pages that the smallest table misleads, and does so again until it
// misleads none. Returns the pages that were held.
//
// `misleads` takes a destination and a page, and has to be false unless `homes` has the
// destination.
pub fn pages_to_hold(
  homeless: [PageAddress],
  homes: Homes,
  misleads: fn(Address, PageAddress) -> Bool,
) -> Set<PageAddress> {
  var search = Search(homeless, homes)

  // Nobody is misled without a folder's rule, so the first round starts from each of those.
  var suspects = search.election.redirects.rules.keys()
  loop {
    misled = search.find_misled(suspects, misleads)
    if misled.is_empty() { return search.held }
    suspects = search.hold(misled)
  }
}

fn Search.new(pages: [PageAddress], homes: Homes) -> Search {
  var homeless = Outline()
  for page in pages { homeless.add(page) }

  var all_pages = copy homeless
  for page, home in homes {
    all_pages.add(page)
    all_pages.add(home)
  }

  Search { homes, homeless, all_pages, election: Election(homes) }
}

// Returns the next round's suspects: the pages and folders that are now sent somewhere else, and
// those whose routes depended on them. Following a suspect has it watched again.
fn Search.hold(edit self, pages: [PageAddress]) -> List<Address> {
  @held.extend(pages)
  changed = @election.recount(pages, @all_pages)
  changed + changed.flat_map(address => @watchers.swap_remove(address)?.keys() else [])
}

// Follows the suspects, and whatever may have been taken along with them, and records their routes.
fn Search.find_misled(
  edit self,
  take suspects: List<Address>,
  misleads: fn(Address, PageAddress) -> Bool,
) -> List<PageAddress> {
  var misled = Set<PageAddress>()
  while suspects.pop() is some(address) {
    if not @homeless.has(address) or @held.has(address) { continue }

    route = @route_of(address)
    @watch(address, route)
    if not address.ends_with("/") {
      if misleads(route[0], address) or misleads(route[route.size - 1], address) {
        misled.add(address)
      }

      continue
    }

    // If a folder goes the way that it did, what it takes along has been followed already.
    earlier_route = @routes.put(address, route)
    if earlier_route == route { continue }

    // A name that's at none of the stops leads to no page, unless it has a rule of its own, and
    // that rule makes it a suspect by itself.
    for stop in route {
      for name in @homeless.shared_names(address, @all_pages, stop) {
        suspects.push(concat([address, name]))
      }
    }
  }

  misled.keys()
}

fn Search.route_of(self, address: Address) -> Route {
  var route: Route = [@resolve(address)]
  for at in 1..most_redirects {
    next = @resolve(route[at - 1])
    if next == route[at - 1] { break }
    route.push(next)
  }

  route
}

// Where the whole table would send an address. The election has only the folders' rules, but the
// pages' own would send each page home, so they needn't be worked out.
fn Search.resolve(self, address: Address) -> Address {
  if @held.has(address) { return copy address }
  if @homes.get(address) is some(home) { return copy home }
  @election.redirects.resolve(address)
}

// Makes an address a suspect as soon as its route changes.
fn Search.watch(edit self, address: [u8], route: Route) {
  // A route that stops at no page or folder misleads nobody, and needs no watching. It can only
  // come to matter if the address's own rule or its folder's route changes, and both are followed
  // anyway.
  if not route.any(stop => @all_pages.has(stop)) { return }

  // A recount only tells of changes at the addresses in `all_pages`, and a route with several stops
  // may pass others. Those go where the folders above them do, so the folders are watched too.
  var watched = copy route
  if route.size > 1 {
    watched += folders_above(address) + route.flat_map(stop => folders_above(stop))
  }

  for place in watched { @watchers.get_or_insert(place, Set()).add(address) }
}
