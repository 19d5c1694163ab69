# Notes

## Open questions about the spec
- **A page turns up elsewhere, and a new file has its old address. Did it move?** An editor that saves by renaming `a.md` to `a.md~` leaves just what archiving a page and writing a new one does. So it's listed as having several possible successors, and isn't redirected. It counts as moved only if another surveyed page took its address.
- **May a folder's rule cover a page that wasn't matched?** Yes, if that leads nowhere, or to one of the page's possible successors, both in one step and for a browser that follows up to 20 redirects. An exception for every deleted page would swamp the table.
- **Is a deleted page redirected to a duplicate that was there all along?** No, it's listed as vanished. Pages often share boilerplate.
- **A folder moves into itself, as `/a/` to `/a/old/`. Does it take one rule?** No, two. Rule 2 comes before rule 5, so an exception keeps the pages at `/a/old/` from being redirected again.

## Rules that must always hold
1. With the longest matching prefix winning, the table sends my bookmark to its page's new home in one step.
2. A page that stayed put is never redirected, and no rule hides a new page.
3. A reused file number alone is never taken as proof of a move.
4. If my page vanished or has several possible successors, the editors are told, and I'm never redirected to an unrelated page.
5. The table is compact: a folder that moved whole takes one rule, however many pages it has.
6. The knowledge base is never changed, and a saved survey is never overwritten.

## Other rules
- Every regular file and symbolic link is a page, hidden ones too, apart from anything named `.git`, `.hg` or `.svn` and what's inside it. Folders, pipes and devices aren't pages.
- A link's contents are its target's name. Links below the top folder are never followed, but mounted disks are entered.
- Empty files have the same contents only if they have the same name.
- A time of birth that's a whole second is ignored, as too coarse to tell two files apart.
- With no time of birth, which a link never has, a page stayed put if its address has the same contents and modification time, wherever its file number is now.
- Duplicates that were merged into one new page are all redirected to it.
- Of equally small tables, the one with narrower rules is chosen.
- If any page or folder can't be read, a page changes while it's read, or anything is added, removed or renamed during the scan, the command fails and prints no partial result.
- A survey can't be saved inside the knowledge base. It doesn't record the folder's own path, so the whole knowledge base may be relocated.
