// Reads the pages that a folder holds now.
import file_details
import file_trees { WalkEntry }
import io
import sha256 { Sha256 }
import system { FileTime, Stat }
import unix { FileInfo, Metadata }
import ./lines { Lines, lines_of }
import ./pages { Contents, FileNumber, Page, Pages, has_no_backups, is_backup }

const version_control_names: List<Text> = [".git", ".hg", ".svn"]

// What a file holds, whatever its name. An empty one has no hash.
data Reading { sha256: [u8; 32]?, lines: Lines }

// The files with several names that were read. Each goes by its change time too, since an edit can
// keep the size and put the modification time back.
type Readings = Map<(Stat, FileTime), Reading>

// Fails if a part can't be read or is moved meanwhile, since its pages would seem to have vanished.
pub fn scan(path: Path) -> Pages {
  claim if succeeds { has_no_backups(result) }

  top = io.Folder.open_to_read(path)
  changes = last_changes(top)
  pages = read_pages(top)
  if last_changes(top) != changes { fail io.error(path, :changed) }
  pages
}

// Returns when each folder last changed, as it does whenever anything enters or leaves it.
fn last_changes(top: io.Folder) -> Map<List<u8>, FileTime> {
  var changes = Map<List<u8>, FileTime>()
  changes[[]] = file_details.metadata_of(top).changed
  each_entry(top, entry => if entry.event is :found(:folder) {
    changes[entry.relative_path] = metadata_of(entry).changed
  })

  changes
}

fn read_pages(top: io.Folder) -> Pages {
  top_device = file_details.metadata_of(top).device
  var pages = Pages(), readings = Readings()
  each_entry(top, entry => {
    address = concat(["/", entry.relative_path])
    if is_backup(address) { return }
    page = match entry.event {
      :found(:file) => read_file(entry, top_device, edit readings)
      :found(:link) => read_link(entry, top_device)
      else => return
    }

    pages[address] = page
  })

  pages
}

fn each_entry(top: io.Folder, visit: fn(WalkEntry) fails io.Error) {
  file_trees.walk_in(top, entry => {
    if version_control_names.any(name => name.bytes == entry.name) { return :skip }
    if entry.event is :failed(reason) { fail file_trees.error_at(entry, reason) }

    visit(entry)
    :enter
  })
}

fn metadata_of(entry: WalkEntry) -> Metadata {
  file_trees.metadata_of(entry) else fail file_trees.error_at(entry, :changed)
}

// Everything comes from one open file, so it's all about the same one, even if that's replaced.
fn read_file(entry: WalkEntry, top_device: Int, edit readings: Readings) -> Page {
  file = file_trees.open_entry(entry) else fail file_trees.error_at(entry, :changed)
  file.fail_if_changed(() => {
    metadata = file_details.metadata_of(file)
    Reading { sha256: digest, lines } = read_once(file, metadata, edit readings)
    contents: Contents = if digest is some(hash) { :hashed(hash) } else { :empty(entry.name) }
    page_of(metadata, top_device, birth_of(file), contents, lines)
  })
}

fn read_once(file: io.File, metadata: Metadata, edit readings: Readings) -> Reading {
  if metadata.links <= 1 { return read_through(file) }
  readings.get_or_insert_by((file.stat(), metadata.changed), () => read_through(file))
}

fn read_through(file: io.File) -> Reading {
  var hash = Sha256.new(), text = List<u8>()
  file.read_with(chunk => {
    hash.add(chunk)
    if text.size <= lines.most_bytes { text.extend(chunk) }  // Past that, it has no lines.
  })

  Reading { sha256: if hash.size() == 0 { none } else { hash.digest() }, lines: lines_of(text) }
}

// A link has an address that people bookmark, so it's a page. It's never followed.
fn read_link(entry: WalkEntry, top_device: Int) -> Page {
  page_of(metadata_of(entry), top_device, none, :link(file_trees.link_target_of(entry)), [])
}

fn page_of(
  metadata: Metadata,
  top_device: Int,
  born: Int?,
  take contents: Contents,
  take lines: Lines,
) -> Page {
  device = if metadata.device == top_device { none } else { some(metadata.device) }
  number = FileNumber { device, inode: metadata.inode }
  modified = i128(metadata.modified.seconds) * 1_000_000_000 + metadata.modified.subsecond_nanos
  Page { number, born, modified, contents, lines }
}

fn birth_of(file: io.File) -> Int? {
  match FileInfo.id_of(file.handle) {
    :ok(identity) => precise_birth(try identity.created)
    :unsupported => none
    :failed(reason) => fail file.error(reason)
  }
}

// Some disks give every file a birth of 0, or round it to a second, which is time enough for a
// number to be reused.
fn precise_birth(nanoseconds: Int) -> Int? {
  if nanoseconds % 1_000_000_000 == 0 { none } else { nanoseconds }
}

expect precise_birth(0) is none
expect precise_birth(1_800_000_000_000_000_000) is none
expect precise_birth(1_800_000_000_004_000_000) == 1_800_000_000_004_000_000
