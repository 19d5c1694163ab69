# reshuffle

When a knowledge base is reorganized, the bookmarks to its pages break. This program works out where
each page went, and boils the moves down to a few prefix redirects for your web server. It also
tells the editors which pages vanished, and which have several possible successors. It runs on
Linux, and only reads the knowledge base.

## Running it
Build it with `stet release -o out/reshuffle`, and put out/ on your PATH.

The knowledge base is a folder. Its files and symbolic links are its *pages*, and a page's *address*
is its path from the top. Survey the folder before anything moves, and compare afterward, each time
while nobody is editing. It's surest to compare before you mend the links inside the pages. You can
try this example in an empty folder:

    mkdir -p kb/docs
    for page in setup deploy oncall lunch index fax; do echo "About $page" > kb/docs/$page.md; done
    reshuffle survey kb before.survey

    mv kb/docs kb/guides
    mkdir kb/docs && mv kb/guides/index.md kb/docs/
    rm kb/guides/fax.md
    reshuffle compare kb before.survey

That prints:

    6 pages surveyed: 1 stayed put, 4 moved, 1 vanished, 0 with several possible successors.

    Redirects (the longest matching prefix wins):
      /docs/ -> /guides/
      /docs/index.md stays

    Vanished:
      /docs/fax.md

The exit code is 1 if something can't be read or saved, and 2 for a wrong command line. It's 101 if
a survey was saved, but the line that says so couldn't be printed.

## Using the table
With `--table`, the program prints just the rules, each as a prefix, a tab and its replacement.

    reshuffle compare kb before.survey --table > redirects.tsv

Have your server apply them like this:
- If it's asked for a folder, it adds the name of the folder's index page first.
- A prefix that ends in a slash matches everything below that folder. Any other matches one page.
- It replaces the longest matching prefix, **once**. A rule that maps a prefix to itself is an
  exception, and means "don't redirect".
- Spaces, `%`, `?`, `#`, `\`, unprintable characters and bytes that aren't UTF-8 are written as `%XX`.

Standard error gets the summary. If pages took each other's addresses, it also gets the report's
warning, "Redirected, though another page now has the address", and the exit code is still 0. **Look
at those addresses before you serve the table,** since nobody could then reach the pages that are
there now.

## How a page is found
Each surveyed page gets one of four *fates*. It stayed put, it moved, it vanished, or it's
*ambiguous*, which the report lists under "Several possible successors".

Pages that were alike are harder to follow. A *duplicate* is a page whose contents another surveyed
page had too. A *look-alike* is a duplicate that had that page's modification time as well, and has
no *time of birth*, which is when its file was created. Some disks don't record that, and a link is
never given one.

The program takes these steps in order:
1. A page stayed put if its address has the same file. The same contents will do, unless its own file
   was renamed and a surveyed duplicate took its place.
2. Otherwise it's looked for by identity: its disk, file number and time of birth. That finds a page
   that was moved and then edited in place. Where there's no time of birth, the number only counts if
   the contents and the modification time are unchanged too. Look-alikes are treated as if they'd
   all got new files, even after a plain `mv`.
3. Then it's looked for by its contents (SHA-256), which finds a page that was copied. A link's
   contents are its target's name, and an empty file's are its own name. If this step leads a
   duplicate to a single page, it only counts as moved if it's a regular file, isn't empty and keeps
   its name. Several can be merged into one page in that way. Any other is ambiguous, with that page
   as its possible successor, and isn't taken to have displaced the one that had the address.
4. If those steps don't *trace* it to its address or to any possible successor, it's looked for by
   its lines. That finds a page that got both a new file and new contents, as it does from `sed -i`.

### By its lines
A regular file has lines if it has at most 1,048,576 bytes and no zero byte. They're split at line
feeds, trimmed of spaces, tabs and carriage returns, and compared by their bytes. Blank lines, order
and repeats don't count.

A page's *own lines* are those that no other surveyed page has, so a template or a footer is no
evidence. A present page *keeps its text* by having at least three of them, and more than half. Any
present page may, even one that stayed put, and one may keep several pages' text. The first of these
that fits is the page's fate:
1. If no page keeps its text, it has stayed put if a new file has its address, and vanished if not.
2. If the page at its own address keeps its text, it stayed put.
3. If just one page does, and its own address has no page now, it moved there.
4. Otherwise the pages that keep its text are its possible successors, even if there's just one.

The report ends with the moves of the third kind, for you to check. `--table` doesn't list them.

    Moved and edited:
      /docs/a.md -> /guides/a.md (3 of 4 lines)

### Backups
A file or link whose own name ends in `~` or `.bak`, in lower case, is a backup and isn't a page.
Neither command reads, counts or lists one, even if an earlier survey recorded it. So a page that was
saved at its old address, leaving a backup, stayed put, and one of which only a backup can be traced
has vanished. A folder with such a name is an ordinary folder.

## Skipping a folder
To leave out folders that are served but aren't the editors' concern, such as a trash or generated
copies, give `compare` a `--skip` for each. That works with any survey, and with `--table` too.

    reshuffle compare kb before.survey --skip /trash/ --skip /print/

- The value is a folder's address from the top of the knowledge base, spelled as on disk, with no
  `%XX`. It has to begin and end with a slash, and can't be `/` alone. Values may overlap, and one
  that covers no page changes nothing.
- It covers the pages at any depth below that folder, so `/trash/` doesn't cover `/trashcan/` or
  `/docs/trash/`. If the folder itself has moved, skip both of its addresses.
- A page that was surveyed there isn't looked for, counted or listed, and one that's there now is
  nobody's possible successor.
- Every other page gets the fate that it would have if those folders had been empty, at the survey
  and now. So a page that went to a skipped trash has vanished, unless it's found elsewhere, and a
  line is still a page's own if only skipped pages shared it. Nor does a skipped page make another a
  duplicate or a look-alike.

The table still never redirects the address of a page that's in a skipped folder now, and sends no
other page's bookmark to one. A rule for a folder above may take along a skipped page's bookmark,
but only to the same file, the same contents or no page. Those take exceptions, such as
`/docs/trash/ stays`, so the rules may name skipped addresses.

## Limits
### A page can be missed
- **A very short page** isn't found by its lines, since three of its own have to be left unchanged.
- **A page that was mostly rewritten** isn't found by its lines either. Any change inside a line
  loses the whole line, so rewrapping the paragraphs is rewriting them.
- **Duplicates** have no lines of their own, and nor do hard links to one file. **Near duplicates**
  have only the lines in which they differed, so they may have too few, or be found by just those.
- **A survey from a version that didn't record lines** still opens, but no page is found by them.
- **A folder that has only duplicates** gets no rule if they're ambiguous, even if it moved whole.
- **A deleted page** counts as stayed put if an edited page in a new file took its address.

### A bookmark can go to the wrong page
- **Duplicates with one name,** such as stubs that are all called index.md, can still be merged
  wrongly. If they get new files and all but one are written, they're all redirected to that one.
- **A deleted page** can go to a new one with the same contents, such as "TODO" or an empty
  `_index.md`, or from the same template, if no other surveyed page had those. It can also go to one
  that has since quoted most of it, as after a merge, or to its own file, renamed and rewritten.
  `--table` flags none of these.
- **Stale copies** win over the real page if they have its file, as a.md.orig and /docs.bak/ may.
  Only a backup's name marks a page as stale, so one that's renamed to `a.md.old`, or put in a trash
  folder that you don't skip, has moved.
- **A link** can go to an unrelated link with the same target's name. That's as a move, if no other
  surveyed link had that target, or else by a folder's rule, as a possible successor. Pointing links
  at each other's targets counts as moving them.
- **Addresses that go through a link to a folder** don't count. So `/latest/page` doesn't follow the
  link `/latest` when that moves, and a folder's rule can redirect it, with no warning, though both
  stayed. A rule can also lead a deleted page through such a link to an unrelated one.
- **A disk that records births** is trusted to keep its file numbers. If it doesn't, as FAT may not
  between mounts, pages that were made in the same instant can be taken for each other.

### The table can fall short
- **A folder's own address** isn't a page. Unless the server adds the index page's name,
  /docs/lunch/ can be redirected though its index.html stayed put.
- **Pages that took the addresses of moved pages** are hidden by HTTP redirects, and a browser that's
  sent to one is redirected twice. Folders that trade names loop in a browser. With `--table`, the
  warning of that is lost if standard error can't be written.
- **Holding deleted pages at their addresses,** so that no rule sends them to unrelated pages, can
  make the table twice as long as it might be.

### Running it has limits too
- **A `--skip` that covers no page** gives no warning.
- **Skipped folders** are still read, so the comparison fails if one can't be, or changes during the
  scan.
- **A disk with a coarse clock** can hide a change during the scan, if it comes in the same tick as
  the one before it.
- **The check that a survey is saved outside the knowledge base** follows links, but takes a folder
  that's mounted in two places for two folders.
- **A survey** holds a *fingerprint* of each line, which is 64 bits of its SHA-256, and not its text.
  Chance collisions are ignored, and someone who has the survey can still test a guess at a whole
  line. Versions of the program that didn't record lines can't open a survey that has them.
- **A hard-linked file** is read once, but its lines' fingerprints are kept for each of its names, in
  memory and in a survey, at 8 bytes a line.
- **Time and memory** grow with the amount of text. On 500,000 small pages that were in the disk's
  cache, a survey took 4 s, and a comparison 5 s and 480 MB. On 100,000 pages of 40 lines, all moved
  and edited, a survey took 2 s and filled 43 MB, and a comparison took 4 s and 350 MB.

## What's proved and what's tested
`stet prove --thorough` checks the proofs, which hold for every input, and
`stet test --thorough --scripts` runs the tests.

The proofs about pages begin with the two lists of pages, surveyed and present, and end before
anything is printed. They don't show that a comparison finishes, or that it can't crash. In them:
- *The same contents* means, for a symbolic link, the same target's name, whatever page that leads
  to. For an empty file it means the same name.
- *The same file* means the same file number and time of birth. A link is given no time of birth,
  and nor is any file on some disks. Then it means the same number, contents and modification time.
  A look-alike is never traced by it.
- An address that goes through a link to a folder isn't a page, so nothing is proved of it.
- A browser follows up to 20 redirects.

### Proved about the pages that aren't skipped
- Each page is called stayed put, moved, vanished or ambiguous just as "How a page is found" and
  NOTES.md say. So no move that those steps can find is missed, and a page has only vanished if they
  find no possible successor.
- Lines make no difference to a page that's traced by its file or its contents, or to one that was
  surveyed without lines.
- With the longest matching prefix winning, the table sends every page that's called moved to its
  new home in one step.
- A page is never redirected if its address still has the same file. Nor is it if the address has the
  same contents, unless its own file was renamed and a surveyed duplicate took its place.
- An address that has a page now is only redirected if the page that used to be there was traced
  elsewhere, by its file or its contents. Every such address is in the list for the warning.
- A page only counts as moved to one that has the same contents, has the same number *and* birth, or
  keeps its text. So it's never by a file number alone, or by lines that compared pages shared at
  the survey.
- A number never chooses among look-alikes. Whatever one is traced to, any other whose address has no
  page now may have become too.
- Contents that surveyed pages shared never, by themselves, make a link, an empty file or a page
  under another name count as moved.
- If a page's bookmark is redirected to an existing page, that's one of its possible successors.
  So is any other page that a browser ends up at, unless the page moved to an address that another
  moved page left.
- The lists that the report is written from have exactly the pages that vanished, the ambiguous
  ones with just their possible successors, and the "Moved and edited" ones with the right counts.

### Proved about skipped folders
- Exactly the pages outside them are compared. So a skipped page has no fate, and makes no
  difference to any other page's fate or possible successors.
- A page that's in one now is never redirected.
- The bookmark of a page that isn't skipped is never redirected to a page that is. Nor does a
  browser end up at one, unless its page moved to an address that another moved page left.
- A skipped page's bookmark is only redirected to the same file, the same contents or no page. That
  holds for where a browser ends up too.

### Proved about files
- `compare` changes no file, and `survey` can only create the one that you name.
- `survey` first checks that the name is outside the knowledge base.
- `survey` waits for more than 10 ms between scanning and saving, so that a file which is made
  afterward has a later time of birth. That 10 ms is enough is assumed of Linux's clock.
- A survey reads back as the pages that were put in it, less any backups.
- No backup is compared.

### Only tested
- Scanning is tested on a fake disk and a real one. A mounted disk, a failing disk and a page that
  changes while it's read are only tried on the fake one. So is counting the reads of hard-linked
  files.
- Tests check which files have lines, how those are split and fingerprinted, and that a survey
  doesn't hold their text. The proofs take each page's fingerprints as given.
- Tests check which values `--skip` takes, how they're turned into bytes, and that the report gives
  the same fates as it does when the folders really are empty. That a skipped page costs no needless
  rule is tested on examples.
- Tests check which names are backups, and that both commands print the same with backups as without.
- The printed report and table are read back after generated reshuffles with copies, duplicates,
  hard links, reused numbers, edits, merges and files with no time of birth. That includes the list
  of addresses that pages took from each other, with `--table` and without. How the ambiguous pages
  are grouped is tested on examples.
- Tests check that a folder which moved whole takes one rule, and that no table is smaller for the
  same destinations. That's against an exhaustive search of small trees, and against the table that
  rearranged a deep one. Which pages are held at their addresses is compared with a plain version,
  which makes the whole table again after each round of them.
- Tests check that the commands join these parts up rightly, refuse a damaged survey, read one from
  an earlier version, and save one whole or not at all.
- Scripts check that each command takes under a minute on 100,000 pages that were all moved and
  edited, and under 30 s on 365 hard-linked snapshots of 500 MB. A few edits in a folder that was
  split evenly mustn't make a comparison three times as slow. slow/few_edits_stay_fast.sh tries that
  on 400,000 folders, and is run by hand.

### Checked on every run
The program checks a survey's checksum, that a page's fingerprints have no repeats, that its size and
modification time didn't change while it was read, and that no folder's change time did during the
scan. It also checks that the table misleads no reader of a page that vanished, is ambiguous or is
skipped, and makes the table again until that's so. What's proved of those readers rests on that
check.
