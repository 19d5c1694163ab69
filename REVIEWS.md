# Reviews

## 2027-01-08, of f0494dd
One bug was found. All of this was run on the built program, on ext4 and tmpfs.

Tried, with nothing wrong:
- 6,000 random reshuffles with moves, copies, edits, deletions and up to three `--skip`s. The fates
  matched those with the skipped folders really taken away. A separate resolver followed every
  bookmark, and found no stranger and no live page that was hidden without a warning.
- Odd `--skip` values and folder names, extreme modification times, a survey that's cut short,
  doubled or piped in, and a full or closed standard output.
- 100,000 duplicates, 100,000 scattered folders, 30,000 hard links, 2,000 shifted versions with
  1,000 `--skip`s, and a tree 900 deep, each in under 9 s. A gigabyte of short lines, all moved and
  edited, took 54 s and 5.6 GB.

Not tried: mounts, FAT and unreadable files, which need a mount or another user.

### Bug 1: reused file numbers send the bookmarks of symbolic links to other folders' pages
Each team's folder has a link `index.md -> README.md`. The links have one modification time, as they
do if they were made in the same second and have been through `tar`. Then /docs/ is moved whole by
way of an archive, on ext4:

    for t in hr it legal sales; do
      mkdir -p kb/docs/$t; echo "About $t" > kb/docs/$t/README.md
      ln -s README.md kb/docs/$t/index.md
    done
    touch -h -d 2026-01-01 kb/docs/*/index.md
    reshuffle survey kb saved
    tar cf docs.tar -C kb/docs sales legal it hr
    rm -r kb/docs; mkdir kb/guides; tar xf docs.tar -C kb/guides
    reshuffle compare kb saved

**The right answer** is the one rule `/docs/ -> /guides/`, with the links either called moved to
their own folders or listed with several possible successors. Every link is a new file, as its time
of birth in `stat` shows, so only a reused number tells one from another. SPEC.md says that's never
proof of a move, and NOTES.md's rule 4 that I'm never redirected to an unrelated page. Step 2 of
README.md's "How a page is found" allows this match, but it can't be squared with those.

**The program** sent HR's readers to "About sales", and so on, with exit 0 and no warning, in five
runs out of five:

    8 pages surveyed: 0 stayed put, 8 moved, 0 vanished, 0 with several possible successors.

    Redirects (the longest matching prefix wins):
      /docs/ -> /guides/
      /docs/hr/index.md -> /guides/sales/index.md
      /docs/it/index.md -> /guides/legal/index.md
      /docs/legal/index.md -> /guides/it/index.md
      /docs/sales/index.md -> /guides/hr/index.md

It happened without `touch` too, when the folder had been unpacked from an archive before the
survey. It needs the new links to get each other's numbers, which a `mv` to another disk and back
didn't cause.

### For the owner to decide
These follow README.md or NOTES.md, but could hurt a user. Each was seen. The worst come first.
1. **Links with the same target's name count as one page.** /hr/ and /it/ each have
   `index.md -> README.md`. Delete /hr/, copy /it/ to /tech/ and delete /it/. The table has
   `/hr/index.md -> /tech/index.md`, which shows IT's text, and that page isn't listed as vanished.
2. **A deleted page can go to a new one from the same template,** if no other compared page has the
   template's lines. With four lines of headings and one of text, the table had
   `/m/fax.md -> /m/layoffs.md`. `--skip /templates/` brings that about where the page had rightly
   vanished without it. The report lists it under "Moved and edited", but `--table` says nothing.
   A deleted page that only said "TODO" goes to any one new page that does, and is in neither list.
3. **Addresses through a link to a folder aren't protected.** With `docs/common -> ../shared` left
   in place and the rest of /docs/ moved, the working /docs/common/logo is redirected to nothing.
   With a new `guides/x -> ../pay`, the deleted /docs/x/fax opens /pay/fax. Neither gets a warning.
4. **Stale copies win over the real page,** unless their own names end in `~` or `.bak`. After
   `mv docs guides; sed -i.orig …`, every bookmark goes to an .orig file. After
   `mv docs docs.bak; cp -r docs.bak guides`, the rule is `/docs/ -> /docs.bak/`.
5. **A `--skip` that misses gives no warning,** whether it's mistyped or the folder has moved. With
   `--skip /docs/trash/` after `mv docs guides`, a page that was thrown out gets the rule
   `/docs/fax -> /guides/trash/fax`.
6. **A deleted page is counted as stayed put if an edited page took its address.** After
   `rm -r now; mv next now; sed -i … now/a`, the report says that /next/a moved to /now/a, but not
   that the old /now/a is gone. Without the `sed`, it's listed as vanished.
7. **A busy skipped folder fails the comparison,** with exit 1, so whatever generates /print/ has to
   be stopped first.
8. **Folders that trade names loop in a browser.** The warning of that is lost, with exit 0, if
   `--table` can't write to standard error.
