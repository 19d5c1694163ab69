// A slow model of how a page is found, for the generated tests.
//
// It goes by which file really is which, and by the pages' text. It mustn't use the code or the
// claims' spec functions, or one slip would change both.
import ./redirects { PageAddress }
import ./reshuffles { Site }

// Whether a file is one that was surveyed, and still has what it takes to be recognized.
fn is_traceable(id: Int, before: Site, after: Site) -> Bool {
  was = before.files.get(id) else return false
  alike = before.ids.count(
    (_, other) => before.files[other].contents == was.contents
      and before.files[other].modified == was.modified
  )
  before.ids.values().has(id) and (was.born is not none or (was == after.files[id] and alike == 1))
}

// The addresses that a file was given, or failing that, those that its contents were given.
pub fn really_went_to(id: Int, before: Site, after: Site) -> List<PageAddress> {
  new_names = after.ids.filter((to, now) => now == id and before.ids.get(to) != id).keys()
  if is_traceable(id, before, after) and not new_names.is_empty() { return new_names.sorted() }

  contents = before.files[id].contents
  after.ids
    .filter(
      (to, now) => after.files[now].contents == contents
        and not (before.ids.get(to) is some(previous)
          and before.files[previous].contents == contents)
        and not (is_traceable(now, before, after) and before.files[now].contents == contents)
    )
    .keys()
    .sorted()
}

pub fn has_stayed(address: PageAddress, before: Site, after: Site) -> Bool {
  id = before.ids[address]
  now = after.ids.get(address) else return false
  if now == id and is_traceable(id, before, after) { return true }

  contents = before.files[id].contents
  is_displaced = is_traceable(id, before, after)
    and after.ids.any((to, other) => other == id and before.ids.get(to) != id)
    and is_traceable(now, before, after)
    and before.files[now].contents == contents
  after.files[now].contents == contents and not is_displaced
}

// Whether a page went just to `to`, with more to show for it than shared text under another name.
pub fn clearly_went_to(to: PageAddress, from: PageAddress, before: Site, after: Site) -> Bool {
  id = before.ids[from]
  really_went_to(id, before, after) == [to]
    and ((after.ids[to] == id and is_traceable(id, before, after))
      or before.ids.count((_, other) => before.texts[other] == before.texts[id]) == 1
      or from.split('/').last() == to.split('/').last())
}

pub fn is_new_at(address: PageAddress, before: Site, after: Site) -> Bool {
  now = after.ids.get(address) else return false
  not is_traceable(now, before, after)
    and before.ids.all(
      (from, _) => has_stayed(from, before, after)
        or not clearly_went_to(address, from, before, after)
    )
}

// The lines of each page, as text.
pub type Texts = Map<PageAddress, Set<Text>>

pub fn texts_of(site: Site) -> Texts {
  Map.of_pairs(site.ids.map((address, id) => {
    lines = site.texts[id].lines().map(line => copy line.trim())
    (address, Set.of(lines.filter(line => line != "")))
  }))
}

pub fn own_lines(address: PageAddress, before: Texts) -> Set<Text> {
  before[address].filter(line => before.count((_, lines) => lines.has(line)) == 1)
}

pub fn pages_keeping(own: Set<Text>, after: Texts) -> List<PageAddress> {
  after.keys().sorted().filter(to => {
    kept = own.intersection(after[to]).size
    kept >= 3 and kept > own.size - kept
  })
}
