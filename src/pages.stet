// What's recorded about a page, and the clues by which it's recognized later.
import ./lines { Lines }
import ./redirects { PageAddress }

pub type Pages = Map<PageAddress, Page>

// Whether the file or link at this address is an editor's backup, and so isn't a page.
pub fn is_backup(address: [u8]) -> Bool { address.ends_with("~") or address.ends_with(".bak") }

expect ["/a.md~", "/a.md.bak", "/a/~", "/a/.bak"].all(address => is_backup(address))

expect not ["/a.BAK", "/a.bak.md", "/~a", "/kebak", "/a~/b", "/a.bak/b"].any(
  address => is_backup(address)
)

pub spec fn has_no_backups(pages: Pages) -> Bool {
  every address, _ in pages { not is_backup(address) }
}

pub data Page {
  number: FileNumber,
  born: Int?,      // when the file was created, in nanoseconds since 1970, if the disk records that
  modified: i128,  // in nanoseconds too, and anyone may set it to any year
  contents: Contents,
  lines: Lines = [],  // Earlier surveys have none.
}

// `device` is none for the disk that holds the top folder, since a reboot can renumber disks.
pub data FileNumber { device: Int?, inode: Int }

pub type Contents =
  | hashed(sha256: [u8; 32])
  | empty(name: List<u8>)  // All empty files are alike, so the name stands in for the contents.
  | link(target: List<u8>)

// Two pages with an equal clue may be the same page. A disk gives a deleted file's number to the
// next new one, so no clue is a number alone.
pub type Clue =
  | birth(FileNumber, born: Int)
  | untouched(FileNumber, modified: i128, Contents)
  | contents(Contents)

// What a rename keeps. With no time of birth to go by, the file also has to be unchanged.
pub fn Page.identity(self) -> Clue {
  if @born is some(born) {
    :birth(@number, born)
  } else {
    :untouched(@number, @modified, @contents)
  }
}

// A file and what's in it, which no rename changes. So an empty file's name is left out.
pub data Version { identity: Clue, contents: Contents? }

pub fn Page.version(self) -> Version {
  Version { identity: @identity(), contents: if @contents is :empty(_) { none } else { @contents } }
}
