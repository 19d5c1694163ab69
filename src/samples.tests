// Made-up pages for the tests, and a short way to write the rules that they expect.
import sha256
import ./lines { lines_of }
import ./pages { FileNumber, Page, Pages }
import ./redirects { Table }

// A file that was born at a time of its own.
pub fn file(inode: Int, text: Str) -> Page {
  Page {
    number: FileNumber { device: none, inode },
    born: inode,
    modified: 0,
    contents: :hashed(sha256.sha256(text)),
    lines: lines_of(text),
  }
}

// A file with a line for each letter.
pub fn lettered(inode: Int, letters: Str) -> Page {
  file(inode, letters.char_list().map(letter => "{letter}\n").join(""))
}

// A later file that was given a deleted one's number.
pub fn reusing(inode: Int, text: Str) -> Page { Page { ..file(inode, text), born: inode + 1000 } }

// A file on a disk that doesn't record births.
pub fn undated(inode: Int, text: Str) -> Page { Page { ..file(inode, text), born: none } }

pub fn empty(inode: Int, name: [u8]) -> Page { Page { ..file(inode, ""), contents: :empty(name) } }

// A symbolic link, which never has a birth.
pub fn link(inode: Int, target: [u8]) -> Page {
  Page { ..undated(inode, ""), contents: :link(target) }
}

pub fn tree(files: [(Str, Page)]) -> Pages {
  var pages = Pages()
  for (address, page) in files { pages[address.bytes] = page }
  pages
}

pub fn rule_texts(redirects: Table) -> List<Text> {
  redirects.rules.map((from, to) => "{from.utf8_lossy()} > {to.utf8_lossy()}").sorted()
}
