# Notes

## Rules that must always hold
The claims in src/plan.stet are grouped under these numbers.

1. With the longest matching prefix winning, the table sends my bookmark to its page's new home in one step, unless either address is skipped.
2. A page that stayed put is never redirected, and no rule hides a new page, even in a skipped folder.
3. A reused file number alone is never taken as proof of a move. With no time of birth, a number never chooses among pages that were alike in contents and modification time.
4. If my page vanished or has several possible successors, the editors are told, unless it's skipped. I'm never redirected to an unrelated page, even from a skipped folder or into one.
5. The table is compact: a folder that moved whole takes one rule, however many pages it has. Rules 2 and 4 come first, so one that moves into itself, or whose name is taken, may need more.
6. The knowledge base is never changed, and a saved survey is never overwritten.
7. I get the same report and table, whether or not backups are lying around.
8. Whenever the table redirects an address that has a page now, I'm told that address, with `--table` or without.
9. Lines are the last resort. They make no difference to the fate or possible successors of a page that's traced by its file or its exact contents, and never cause an address that has a page now to be redirected.
10. A page is only found by its lines in one that keeps its text. A line that it shared with another surveyed page is never evidence, unless every such page is skipped.
11. Contents that surveyed pages shared never, by themselves, make a link, an empty file or a page under another name count as moved.
12. What a skipped folder holds, or held at the survey, makes no difference to any other page's fate or possible successors.
13. A survey doesn't hold the pages' readable text, and every later version of the program opens it.
14. Time and memory may grow with the amount of text, but not with the number of pairs of pages.

## Other rules
These are the ones that neither SPEC.md nor README.md gives.

### Scanning
- Every regular file and symbolic link is a page, hidden ones too, apart from backups, and anything named `.git`, `.hg` or `.svn` and what's inside it. Folders, pipes and devices aren't pages.
- Links below the top folder are never followed, but mounted disks are entered.
- A time of birth that's a whole second is ignored, as too coarse to tell two files apart.
- If any page or folder can't be read, a page changes while it's read, or anything, even a backup, is added, removed or renamed during the scan, the command fails and prints no partial result.
- A survey doesn't record the folder's own path, so the whole knowledge base may be relocated.

### Fates
- With no time of birth, a page stayed put if its address has the same contents and modification time, wherever its file number is now.
- A page with no time of birth is a look-alike even if the other page had one, or was a hard link to the same file.
- A duplicate that was there all along is no successor, nor is a copy onto an address that had the same contents, nor is another duplicate's own file that was moved unedited. So when two are merged by `mv`, the overwritten one has vanished. Look-alikes have no files of their own.
- A bookmark follows its own file, even if a duplicate or any other surveyed page took its address.
- A page that's found elsewhere, with a new file at its old address, has several possible successors, and isn't redirected. That's so even if another page was found in the new file by its lines (rule 9).
- A traced page that's only ambiguous because a new file has its old address still displaces the page whose address it took. If that page moved, it's redirected, with the warning of rule 8.

### The table and the report
- A folder's rule may cover an unmatched page, if it leads nowhere or to a possible successor, both in one step and for a browser that follows up to 20 redirects.
- Of equally small tables, the one with narrower rules is chosen.
- A page whose possible successors were found by its lines is a group by itself in the report, even if another page has the same ones.
