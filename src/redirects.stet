// A table of redirects, and what it means.

// A path from the top of the knowledge base, such as /guides/setup.md. It's bytes, since a name on
// Linux needn't be text. A folder's address ends in a slash, and a page's doesn't.
pub type Address = List<u8>

// Each rule replaces the leading part of an address that is its key with its value.
pub data Table { rules: Map<Address, Address> = Map() }

// A folder's rule matches all that's below the folder, and a page's rule matches that page alone.
pub spec fn matches(prefix: [u8], address: [u8]) -> Bool {
  prefix.size <= address.size
    and address[..prefix.size] == prefix
    and (prefix.size == address.size or (prefix.size > 0 and prefix[prefix.size - 1] == '/'))
}

// Returns where the table sends an address. The answer is final, and isn't looked up again.
pub fn Table.resolve(self, address: [u8]) -> Address {
  // The longest matching prefix wins.
  claim every prefix, replacement in @rules {
    if matches(prefix, address)
        and every other, _ in @rules { not matches(other, address) or other.size <= prefix.size } {
      result == replacement + address[prefix.size..]
    }
  }

  claim if every prefix, _ in @rules { not matches(prefix, address) } { result == address }

  if @rules.get(address) is some(replacement) { return replacement }
  for slash in reverse 0..address.size {
    if address[slash] == '/' and @rules.get(address[..slash + 1]) is some(replacement) {
      return replacement + address[slash + 1..]
    }
  }

  copy address
}
