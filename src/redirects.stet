// Addresses, a table of redirects between them, and what that table means.

// A path from the top of the knowledge base, such as /guides/setup.md. It's bytes, since a name on
// Linux needn't be text. A folder's address ends in a slash, and a page's doesn't.
pub type Address = List<u8>
pub type PageAddress = Address where it.size > 1 and it[0] == '/' and it[it.size - 1] != '/'

// Splits /a/b into /a/ and b, and /a/b/ into /a/ and b/. Returns none for the top folder.
pub fn split_last_name(address: [u8]) -> ([u8], [u8])? {
  slash = try address[..address.size - 1].find_last('/')
  (address[..slash + 1], address[slash + 1..])
}

pub fn folders_above(address: [u8]) -> List<Address> {
  var folders = List<Address>(), below = address
  while split_last_name(below) is some((folder, _)) {
    folders.push(folder)
    below = folder
  }

  folders
}

// Each rule replaces the leading part of an address that is its key with its value.
pub data Table { rules: Map<Address, Address> = Map() }

// A folder's rule matches all that's below the folder, and a page's rule matches that page alone.
pub spec fn matches(prefix: [u8], address: [u8]) -> Bool {
  prefix.size <= address.size
    and address[..prefix.size] == prefix
    and (prefix.size == address.size or (prefix.size > 0 and prefix[prefix.size - 1] == '/'))
}

// Where the rules send an address, if only its first `length` bytes may be matched.
spec fn sent_within(rules: Map<Address, Address>, address: [u8], length: Int) -> [u8] {
  if not (0 <= length <= address.size) { return address }
  if matches(address[..length], address) and rules.get(address[..length]) is some(replacement) {
    return replacement + address[length..]
  }

  sent_within(rules, address, length - 1)
}

// What `resolve` returns, for use in claims.
pub spec fn Table.destination(self, address: [u8]) -> [u8] {
  sent_within(@rules, address, address.size)
}

// Returns where the table sends an address. The answer is final, and isn't looked up again.
pub fn Table.resolve(self, address: [u8]) -> Address {
  claim result == @destination(address)

  // The longest matching prefix wins.
  claim every prefix, replacement in @rules {
    if matches(prefix, address)
        and every other, _ in @rules { not matches(other, address) or other.size <= prefix.size } {
      result == replacement + address[prefix.size..]
    }
  }

  claim if every prefix, _ in @rules { not matches(prefix, address) } { result == address }

  if @rules.get(address) is some(replacement) { return replacement }
  for slash in reverse 0..address.size {
    if address[slash] == '/' and @rules.get(address[..slash + 1]) is some(replacement) {
      return replacement + address[slash + 1..]
    }
  }

  copy address
}

// The Fetch standard has a browser give up after this many.
pub const most_redirects = 20

spec fn sent_repeatedly(rules: Map<Address, Address>, address: [u8], times: Int) -> [u8] {
  if times <= 0 { return address }
  sent = sent_repeatedly(rules, address, times - 1)
  sent_within(rules, sent, sent.size)
}

// What `follow` returns, for use in claims.
pub spec fn Table.landing(self, address: [u8]) -> [u8] {
  claim if @destination(@destination(address)) == @destination(address) {
    result == @destination(address)
  } by {
    stays_settled(@rules, address, 1, most_redirects)
  }

  sent_repeatedly(@rules, address, most_redirects)
}

// Returns where a browser ends up, since it asks again after each redirect.
pub fn Table.follow(self, address: [u8]) -> Address {
  claim result == @landing(address)

  var current = copy address
  for times in 0..most_redirects {
    invariant current == sent_repeatedly(@rules, address, times)

    next = @resolve(current)
    if next == current {
      proof stays_settled(@rules, address, times, most_redirects)
      break
    }

    current = next
  }

  current
}

proof fn stays_settled(rules: Map<Address, Address>, address: [u8], times: Int, later: Int) {
  require 0 <= times <= later
  require sent_repeatedly(rules, address, times + 1) == sent_repeatedly(rules, address, times)
  claim sent_repeatedly(rules, address, later) == sent_repeatedly(rules, address, times)

  if later > times { stays_settled(rules, address, times, later - 1) }
}

// Adds a rule for this page alone, unless the table already sends it to `home`.
pub fn Table.send(edit self, page: PageAddress, home: [u8]) {
  claim @destination(page) == home
  claim every other: PageAddress {
    other == page or @destination(other) == (old self).destination(other)
  }

  if @resolve(page) != home { @rules[page] = home }
}
