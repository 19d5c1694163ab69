# Notes

## Open questions about the spec
- **A page turns up elsewhere, and a new file has its old address. Did it move?** An editor that saves by renaming `a.md` to `a.md~` leaves just what archiving a page and writing a new one does. So it's listed as having several possible successors, and isn't redirected. It counts as moved only if another surveyed page took its address.
- **May a folder's rule cover a page that wasn't matched?** Yes, if that leads nowhere, or to one of the page's possible successors, both in one step and for a browser that follows up to 20 redirects. An exception for every deleted page would swamp the table.
- **Is a deleted page redirected to a duplicate that was there all along?** No, it's listed as vanished. Pages often share boilerplate.
- **A folder moves into itself, as `/a/` to `/a/old/`. Does it take one rule?** No, two. Rule 2 comes before rule 5, so an exception keeps the pages at `/a/old/` from being redirected again.
- **Another folder takes a moved folder's name, with differently named pages. Does the move take one rule?** No, up to one for each page, since one rule would hide the pages that are there now.
- **A page moves, and another surveyed page takes its address. Which one does the address lead to?** The one that moved, by rule 1. A browser then can't reach the other, and is sent on to the wrong page or round a loop. The report lists these addresses, but `--table` gives no warning. It could warn, or leave such rules out.
- **A page is copied to an address that had the same contents. Is that its successor?** No. So if `/now/` goes to `/old/` and `/next/` is copied to `/now/`, a page of `/next/` that both shared is listed as vanished, or is sent to `/old/` if that was copied too. Its neighbors' moves could decide instead.
- **May an editor's backup or a trash folder be a page's new home?** Yes, as no name is special. So a page that's moved, and then saved by an editor that renames it to `a.md~`, is sent to the backup. Such names could be ignored.
- **Do addresses that go through a link to a folder count?** No, only the link's own does. So `/latest/page` doesn't follow the link `/latest` when that moves, and a folder's rule can redirect it though both stayed. A rule can also lead a deleted page through such a link to an unrelated one.

## Rules that must always hold
1. With the longest matching prefix winning, the table sends my bookmark to its page's new home in one step.
2. A page that stayed put is never redirected, and no rule hides a new page.
3. A reused file number alone is never taken as proof of a move.
4. If my page vanished or has several possible successors, the editors are told, and I'm never redirected to an unrelated page.
5. The table is compact: a folder that moved whole takes one rule, however many pages it has, apart from what rules 2 and 4 need.
6. The knowledge base is never changed, and a saved survey is never overwritten.

## Other rules
- Every regular file and symbolic link is a page, hidden ones too, apart from anything named `.git`, `.hg` or `.svn` and what's inside it. Folders, pipes and devices aren't pages.
- A link's contents are its target's name. Links below the top folder are never followed, but mounted disks are entered.
- Empty files have the same contents only if they have the same name.
- A time of birth that's a whole second is ignored, as too coarse to tell two files apart.
- With no time of birth, which a link never has, a page stayed put if its address has the same contents and modification time, wherever its file number is now.
- Duplicates that were merged into one new page are all redirected to it.
- Of equally small tables, the one with narrower rules is chosen.
- If any page or folder can't be read, a page changes while it's read, or anything is added, removed or renamed during the scan, the command fails and prints no partial result.
- A survey can't be saved inside the knowledge base. It doesn't record the folder's own path, so the whole knowledge base may be relocated.
