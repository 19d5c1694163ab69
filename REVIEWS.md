# Reviews
Each review describes the commit that it names. Bugs 1, 3 and 4 and each review's first point for the
owner have since been mended. The owner accepted bug 2 and the other points as limits.

## 2027-01-08, of f0494dd
One bug was found. All of this was run on the built program, on ext4 and tmpfs.

Tried, with nothing wrong:
- 6,000 random reshuffles with moves, copies, edits, deletions and up to three `--skip`s. The fates
  matched those with the skipped folders really taken away. A separate resolver followed every
  bookmark, and found no stranger and no live page that was hidden without a warning.
- Odd `--skip` values and folder names, extreme modification times, a survey that's cut short,
  doubled or piped in, and a full or closed standard output.
- 100,000 duplicates, 100,000 scattered folders, 30,000 hard links, 2,000 shifted versions with
  1,000 `--skip`s, and a tree 900 deep, each in under 9 s. A gigabyte of short lines, all moved and
  edited, took 54 s and 5.6 GB.

Not tried: mounts, FAT and unreadable files, which need a mount or another user.

### Bug 1: reused file numbers send the bookmarks of symbolic links to other folders' pages
Each team's folder has a link `index.md -> README.md`. The links have one modification time, as they
do if they were made in the same second and have been through `tar`. Then /docs/ is moved whole by
way of an archive, on ext4:

    for t in hr it legal sales; do
      mkdir -p kb/docs/$t; echo "About $t" > kb/docs/$t/README.md
      ln -s README.md kb/docs/$t/index.md
    done
    touch -h -d 2026-01-01 kb/docs/*/index.md
    reshuffle survey kb saved
    tar cf docs.tar -C kb/docs sales legal it hr
    rm -r kb/docs; mkdir kb/guides; tar xf docs.tar -C kb/guides
    reshuffle compare kb saved

**The right answer** is the one rule `/docs/ -> /guides/`, with the links either called moved to
their own folders or listed with several possible successors. Every link is a new file, as its time
of birth in `stat` shows, so only a reused number tells one from another. SPEC.md says that's never
proof of a move, and NOTES.md's rule 4 that I'm never redirected to an unrelated page. Step 2 of
README.md's "How a page is found" allows this match, but it can't be squared with those.

**The program** sent HR's readers to "About sales", and so on, with exit 0 and no warning, in five
runs out of five:

    8 pages surveyed: 0 stayed put, 8 moved, 0 vanished, 0 with several possible successors.

    Redirects (the longest matching prefix wins):
      /docs/ -> /guides/
      /docs/hr/index.md -> /guides/sales/index.md
      /docs/it/index.md -> /guides/legal/index.md
      /docs/legal/index.md -> /guides/it/index.md
      /docs/sales/index.md -> /guides/hr/index.md

It happened without `touch` too, when the folder had been unpacked from an archive before the
survey. It needs the new links to get each other's numbers, which a `mv` to another disk and back
didn't cause.

### For the owner to decide
These follow README.md or NOTES.md, but could hurt a user. Each was seen. The worst come first.
1. **Links with the same target's name count as one page.** /hr/ and /it/ each have
   `index.md -> README.md`. Delete /hr/, copy /it/ to /tech/ and delete /it/. The table has
   `/hr/index.md -> /tech/index.md`, which shows IT's text, and that page isn't listed as vanished.
2. **A deleted page can go to a new one from the same template,** if no other compared page has the
   template's lines. With four lines of headings and one of text, the table had
   `/m/fax.md -> /m/layoffs.md`. `--skip /templates/` brings that about where the page had rightly
   vanished without it. The report lists it under "Moved and edited", but `--table` says nothing.
   A deleted page that only said "TODO" goes to any one new page that does, and is in neither list.
3. **Addresses through a link to a folder aren't protected.** With `docs/common -> ../shared` left
   in place and the rest of /docs/ moved, the working /docs/common/logo is redirected to nothing.
   With a new `guides/x -> ../pay`, the deleted /docs/x/fax opens /pay/fax. Neither gets a warning.
4. **Stale copies win over the real page,** unless their own names end in `~` or `.bak`. After
   `mv docs guides; sed -i.orig …`, every bookmark goes to an .orig file. After
   `mv docs docs.bak; cp -r docs.bak guides`, the rule is `/docs/ -> /docs.bak/`.
5. **A `--skip` that misses gives no warning,** whether it's mistyped or the folder has moved. With
   `--skip /docs/trash/` after `mv docs guides`, a page that was thrown out gets the rule
   `/docs/fax -> /guides/trash/fax`.
6. **A deleted page is counted as stayed put if an edited page took its address.** After
   `rm -r now; mv next now; sed -i … now/a`, the report says that /next/a moved to /now/a, but not
   that the old /now/a is gone. Without the `sed`, it's listed as vanished.
7. **A busy skipped folder fails the comparison,** with exit 1, so whatever generates /print/ has to
   be stopped first.
8. **Folders that trade names loop in a browser.** The warning of that is lost, with exit 0, if
   `--table` can't write to standard error.

## 2027-01-08, of 284cdc3
A second review of the same code, which looked where the first didn't. It found three lesser bugs:
one wrong answer and two slow cases. Bug 1 above is still open, and still the worst. All of this
was run on the built program, on ext4 and tmpfs.

Tried, with nothing wrong:
- 1,000 random pairs of trees against a separate model of the step by lines, with odd padding, zero
  bytes and files at the size limit. The answers also matched those of the program from before
  `--skip`, and with its own surveys, those of the one from before lines.
- 400 comparisons that raced a move of a page, a folder or the top, sometimes leaving a pipe or a
  link in its place. Each failed and printed no result, or gave the answer for before or after.
- Surveys that were killed while saving, ran into a limit on file size, or ran six at once under one
  name, and a page that was edited while it was read or was under a lease.
- Unreadable pages, folders and backups, addresses of 30,000 bytes, and a limit of 8 open files.
- Every Unicode character in names, read back from the warning, and slow, non-blocking output pipes.
- Odd and linked paths for the folder and the survey, and comparing the folder above or below.

Not tried: mounts, FAT, and regular files on a disk that records no births.

### Bug 2: duplicates that are merged with `mv` aren't all redirected
    mkdir -p kb/hr kb/it kb/shared
    echo Policy | tee kb/hr/p.md > kb/it/p.md
    reshuffle survey kb saved
    mv kb/hr/p.md kb/shared/; mv kb/it/p.md kb/shared/
    reshuffle compare kb saved

**The right answer** sends both to /shared/p.md. NOTES.md says "Duplicates that were merged into one
new page are all redirected to it". Its exceptions are a duplicate that "was there all along" and an
address that had the same contents, and /shared/p.md had no page at the survey.

**The program** redirected only /it/p.md, and listed /hr/p.md as vanished, so that bookmark breaks.
After a `sed -i` that changed no byte of /shared/p.md, it redirected both. A test expects "vanished"
here, so if the owner wants that, it's NOTES.md that's wrong.

### Bug 3: a few edited pages make a comparison take minutes, once a large folder is split evenly
400,000 tickets are filed by the thousand. One in 500 has two more short pages, whose links are then
mended. In bash:

    python3 -c 'import os
    for n in range(400_000):
      os.makedirs(f"kb/tickets/{n}")
      for page in ["index"] + ["notes", "links"] * (n % 500 == 0):
        open(f"kb/tickets/{n}/{page}.md", "w").write(f"{page} of /tickets/{n}/\n")'
    reshuffle survey kb saved
    python3 -c 'import os
    for n in range(400_000): os.renames(f"kb/tickets/{n}", f"kb/archive/{n // 1000}/{n}")'
    time reshuffle compare kb saved --table | wc -l
    sed -i s,/tickets/,/archive/, kb/archive/*/*/{notes,links}.md
    time reshuffle compare kb saved --table | wc -l

**The right answer** takes about as long both times, since only 1,600 one-line pages were edited.
README.md gives 5 s for 500,000 small pages.

**The program,** as released, took 11 s and then 160 s. With 498,000 pages and edits in randomly
chosen tickets, it took 7 s and then 47 s.

### Bug 4: hard-linked snapshots make a small knowledge base take minutes
    mkdir -p kb/media kb/.snapshots
    for n in $(seq 50); do head -c 10M /dev/urandom > kb/media/$n.pdf; done
    reshuffle survey kb saved
    for day in $(seq 365); do cp -al kb/media kb/.snapshots/$day; done
    time reshuffle compare kb saved --skip /.snapshots/

**The right answer** takes seconds. Skipped folders are still read, as README.md says, but there are
only 50 files here, of 500 MB in all, and the survey read them in 0.4 s.

**The program,** as released, took 144 s to say that all 50 stayed put.

### For the owner to decide
These follow README.md or NOTES.md, but could hurt a user. Each was seen. The worst come first.
1. **Stubs that get written are redirected to the one that didn't.** pay.md, leave.md and fax.md in
   /docs/ all say "Coming soon". Run `mv docs guides; sed -i … guides/*`, and write the first two.
   The table has `/docs/pay.md -> /guides/fax.md`, and the same for leave.md, though the folder's
   rule would have been right. Both count as merged duplicates, so neither is listed for checking.
2. **A folder's own address isn't protected,** which matters if the server shows its index.html.
   With `/docs/ -> /guides/` and `/docs/lunch/index.html stays`, the table sends /docs/lunch/ to
   nothing, though its page stayed put. It sends the deleted /docs/fax/ to an unrelated /guides/fax/
   in the same way. A renamed folder that holds only an index.html gets no rule for its own address.
3. **Pointing links at newer pages can redirect one that stayed put.** Run `ln -sf` to take old.md
   from v1.md to v2.md, stable.md from v2.md to v3.md, and next.md from v3.md to v4.md. The table
   has `/stable.md -> /old.md`, with a warning, and /old.md is called vanished.
4. **Folders of duplicates get no rule, even if they moved whole.** With v2 made by `cp -al v1 v2`,
   `mv v1 v2 archive/` gives an empty table, and every page has several possible successors. So does
   moving two identical folders by copying them.
5. **Some deleted pages go to unrelated ones.** After `cp fax.md archive/; mv fax.md pay.md` and a
   rewrite of pay.md in place, /fax.md goes to /pay.md, and not to its exact copy. A deleted /hr/
   and a new /sales/ that share only an empty `_index.md` and `.gitkeep` give `/hr/ -> /sales/`.
   A page that's quoted in a new change log as retired goes there, and `--table` doesn't flag it.
6. **Holding deleted pages at their addresses can double the table.** With 501 pages of /docs/ moved
   to /X/, 500 to /Y/, and 600 deleted whose names are reused in /X/, it had 1,001 rules, where
   `/docs/ -> /Y/` and 501 more would do.
