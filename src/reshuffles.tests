// A made-up knowledge base for generated tests. Unlike the program, it knows which file is which.
import file_details
import io
import ./pages { Page, Pages }
import ./redirects { PageAddress }
import ./samples

pub table Folder | path: Str {
  top            | "/"
  a              | "/a/"
  b              | "/b/"
  a_b            | "/a/b/"
}

// The last one has to be escaped in a report.
pub table Name | text: Str {
  x            | "x"
  y            | "y"
  z            | "z %\n"
}

pub data Place { folder: Folder, name: Name }

pub fn Place.address(self) -> PageAddress { "{@folder.path}{@name.text}".bytes }

pub fn all_places() -> List<Place> {
  Folder.all.flat_map(folder => Name.all.map(name => Place { folder, name }))
}

// Boilerplate is the same wherever it's written.
pub type Wording = original | boilerplate

// How many lines an edit takes out, in return for the one that it adds.
pub type Cut = Int where 0 <= it <= 3

pub type Step =
  | move_folder(Folder, Folder)
  | copy_folder(Folder, Folder, removes_old: Bool)
  | rename(Place, Place)
  | copy_page(Place, Place)
  | hard_link(Place, Place)
  | edit_in_place(Place, Wording)
  | save_new_file(Place, Wording)
  | move_and_mend(Folder, Folder, Cut)
  | fork_and_mend(Folder, Folder, Folder, Cut)
  | rework(Place, Place, Cut, removes_old: Bool)
  | merge(Place, into: Place, is_in_place: Bool)
  | touch(Place)
  | delete(Place)
  | reuse_number(deleted: Place, new: Place)

// Which files the disk records a birth for.
pub type Births = every_file | no_file | even_numbers

pub type Steps = List<Step> where it.size <= 12

pub data Reshuffle { births: Births, earlier: Steps, later: Steps }

// Copying a folder can double the site, so that stops here.
const most_pages_to_double = 30

// A file's id is its place in `files` and `texts`, and is never reused, though its number is.
pub data Site {
  births: Births,
  files: List<Page> = [],
  texts: List<Text> = [],
  ids: Map<PageAddress, Int> = Map(),
  clock: Int = 0,
}

// There's a page in every place, and all but those named y are originals.
pub fn Site.new(births: Births, wording_of_y: Wording) -> Site {
  var site = Site { births }
  for place in all_places() {
    site.take_step(:save_new_file(place, if place.name is :y { wording_of_y } else { :original }))
  }

  site
}

// Returns the site as it was surveyed, and as it is afterward.
pub fn Reshuffle.play(self) -> (Site, Site) {
  var before = Site(@births, wording_of_y: :boilerplate)
  for step in @earlier { before.take_step(step) }
  var after = copy before
  for step in @later { after.take_step(step) }
  (before, after)
}

// What a scan would find.
pub fn Site.pages(self) -> Pages {
  Map.of_pairs(@ids.map((address, id) => (address, @files[id])))
}

// Makes kb/ hold just these pages. Each is a hard link into files/, where it keeps its identity.
pub fn Site.write_to_disk(self) {
  disk = io.Folder.open_to_edit(".")
  disk.remove_tree("kb")
  disk.make_folders("files")
  for folder in Folder.all { disk.make_folders("kb{folder.path.trim_suffix("/")}") }
  for address, id in @ids {
    file = disk.open_to_write("files/{id}")
    if disk.read_text("files/{id}") != @texts[id] {
      file.resize(0)
      file.add(@texts[id])
    }

    path = "kb{address.utf8_lossy()}"
    disk.make_folders(path.cut_last('/').0)
    file_details.make_hard_link_in(disk, "files/{id}", path)
  }
}

pub fn Site.take_step(edit self, step: Step) {
  @clock += 1
  match step {
    :move_folder(from, to) => {
      moving = @ids.filter((address, _) => address.starts_with(from.path))
      @ids.retain((address, _) => not moving.has(address))
      for address, id in moving { @ids[concat([to.path, address[from.path.size..]])] = id }
    }
    :copy_folder(from, to, removes_old) => {
      if not removes_old and @ids.size > most_pages_to_double { return }
      originals = @ids.filter((address, _) => address.starts_with(from.path))
      if removes_old { @ids.retain((address, _) => not originals.has(address)) }
      for address, id in originals {
        @create(concat([to.path, address[from.path.size..]]), @texts[id])
      }
    }
    :rename(from, to) => if @ids.swap_remove(from.address()) is some(id) { @ids[to.address()] = id }
    :copy_page(from, to) => if @ids.get(from.address()) is some(id) {
      @create(to.address(), @texts[id])
    }
    :hard_link(from, to) => if @ids.get(from.address()) is some(id) { @ids[to.address()] = id }
    :edit_in_place(place, wording) => if @ids.get(place.address()) is some(id) {
      @overwrite(id, @written(wording))
    }
    :save_new_file(place, wording) => @create(place.address(), @written(wording))
    :move_and_mend(from, to, cut) => {
      @take_step(:move_folder(from, to))
      @mend(to, cut)
    }
    :fork_and_mend(from, first, second, cut) => {
      @take_step(:copy_folder(from, first, false))
      @take_step(:move_and_mend(from, second, cut))
      @mend(first, 0)
    }
    :rework(from, to, cut, removes_old) => if @ids.get(from.address()) is some(id) {
      if removes_old { _ = @ids.swap_remove(from.address()) }
      @create(to.address(), @revised(id, cut))
    }
    :merge(from, into, is_in_place) => {
      id = @ids.swap_remove(from.address()) else return
      host = @ids.get(into.address()) else return
      text = @texts[host] + @texts[id]
      if is_in_place { @overwrite(host, text) } else { @create(into.address(), text) }
    }
    :touch(place) => if @ids.get(place.address()) is some(id) { @files[id].modified = @clock }
    :delete(place) => _ = @ids.swap_remove(place.address())
    :reuse_number(deleted, new) => if @ids.swap_remove(deleted.address()) is some(id) {
      @create_numbered(new.address(), @written(:original), @files[id].number.inode)
    }
  }
}

// An original page has from two to eight lines of its own.
fn Site.written(self, wording: Wording) -> Text {
  if wording is :boilerplate { return "To\nbe\nwritten\n" }
  List.filled_by(2 + @clock % 7, line => "Line {line} of {@clock}\n").join("") + "\nFooter\n"
}

// The editor's tool changes the line endings too.
fn Site.revised(self, id: Int, cut: Cut) -> Text {
  lines = @texts[id].lines()
  lines[min(cut, lines.size)..].join("\r\n") + "\r\nRevised at {@clock}\r\n"
}

fn Site.mend(edit self, folder: Folder, cut: Cut) {
  for address, id in @ids.filter((address, _) => address.starts_with(folder.path)) {
    @create(address, @revised(id, cut))
  }
}

fn Site.overwrite(edit self, id: Int, text: Str) {
  was = @files[id]
  @files[id] = Page { ..samples.file(was.number.inode, text), born: was.born, modified: @clock }
  @texts[id] = text
}

// Like ext4, it gives a new file the lowest number that's free.
fn Site.create(edit self, address: PageAddress, text: Str) {
  _ = @ids.swap_remove(address)
  var inode = 1
  while @ids.any((_, id) => @files[id].number.inode == inode) { inode += 1 }
  @create_numbered(address, text, inode)
}

fn Site.create_numbered(edit self, address: PageAddress, text: Str, inode: Int) {
  @clock += 1
  has_birth = @births is :every_file or (@births is :even_numbers and inode % 2 == 0)
  @ids[address] = @files.size
  @files.push(Page {
    ..samples.file(inode, text),
    born: if has_birth { @clock } else { none },
    modified: @clock,
  })

  @texts.push(text)
}
