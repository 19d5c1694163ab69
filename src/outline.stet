// Some pages and the folders above them, as a tree that can be walked from any folder down.
import ./redirects { PageAddress, split_last_name }

// The names in each folder. There can be millions, so they're borrowed.
pub type Outline { names: Map<[u8], Set<[u8]>> }

pub fn Outline.new() -> Outline { Outline { names: Map() } }

pub fn Outline.add(edit self, page: PageAddress) {
  from page

  var address = page[..]
  while split_last_name(address) is some((folder, name)) {
    if not @names.get_or_insert(folder, Set()).add(name) { return }
    address = folder
  }
}

pub fn Outline.has(self, address: [u8]) -> Bool {
  (folder, name) = split_last_name(address) else return true
  @names.get(folder) is some(names) and names.has(name)
}

// Returns the names in this outline's `folder` that `other` has in `other_folder` too. Its time
// goes by the smaller of the two folders.
pub fn Outline.shared_names(
  self,
  folder: [u8],
  other: Outline,
  other_folder: [u8],
) -> List<List<u8>> {
  ours = @names.get(folder) else return []
  theirs = other.names.get(other_folder) else return []
  fewer = if ours.size < theirs.size { ours } else { theirs }
  fewer.filter_map(name => if ours.has(name) and theirs.has(name) { copy name } else { none })
}
