# Notes

## Open questions about the spec
- Does a page displace another if it's only ambiguous because a new file has its old address? The ticket on look-alikes says that no page with several possible successors does, but also that answers without duplicates mustn't change. So for now, such a page still counts as having taken the address of its one successor, and the page that left that address is redirected, with the warning of rule 8.

## Rules that must always hold
1. With the longest matching prefix winning, the table sends my bookmark to its page's new home in one step, unless either address is skipped.
2. A page that stayed put is never redirected, and no rule hides a new page, even in a skipped folder.
3. A reused file number alone is never taken as proof of a move.
4. If my page vanished or has several possible successors, the editors are told, unless it's skipped. I'm never redirected to an unrelated page, even from a skipped folder or into one.
5. The table is compact: a folder that moved whole takes one rule, however many pages it has, apart from what rules 2 and 4 need.
6. The knowledge base is never changed, and a saved survey is never overwritten.
7. I get the same report and table, whether or not backups are lying around.
8. Whenever the table redirects an address that has a page now, I'm told that address, with `--table` or without.
9. A page that's traced by its file or its exact contents keeps its fate and its possible successors, whatever lines other pages have.
10. A page is only found by its lines in one that keeps its text. Lines that surveyed pages shared are never evidence.
11. Matching by lines never causes an address that has a page now to be redirected.
12. A survey doesn't hold the pages' readable text, and an earlier survey still opens.
13. Time and memory may grow with the amount of text, but not with the number of pairs of pages.
14. What a skipped folder holds, or held at the survey, makes no difference to any other page's fate or possible successors. So a line that only skipped pages shared is still evidence, despite rule 10.
15. A file number with no time of birth never chooses among pages that were alike in contents and modification time.
16. Contents that surveyed pages shared never, by themselves, make a link, an empty file or a page under another name count as moved.

## Other rules
- Every regular file and symbolic link is a page, hidden ones too, apart from backups, and anything named `.git`, `.hg` or `.svn` and what's inside it. Folders, pipes and devices aren't pages.
- A link's contents are its target's name. Links below the top folder are never followed, but mounted disks are entered.
- Addresses that go through a link to a folder don't count. Only the link's own does.
- Empty files have the same contents only if they have the same name.
- A time of birth that's a whole second is ignored, as too coarse to tell two files apart.
- With no time of birth, which a link never has, a page stayed put if its address has the same contents and modification time, wherever its file number is now.
- A page with no time of birth is a look-alike even if the other page had one, or was a hard link to the same file.
- Duplicates that were merged into one new file are redirected to it if they're regular files, aren't empty and had its name.
- A duplicate's own file that was moved, unedited, is no successor to another duplicate. So when two are merged by `mv`, the overwritten one has vanished. Look-alikes with no time of birth have no files of their own.
- A page that's found elsewhere, with a new file at its old address, has several possible successors, and isn't redirected. That's so even if another page was found in the new file by its lines (rule 9).
- A page whose possible successors were found by its lines is a group by itself in the report, even if another page has the same ones.
- A duplicate that was there all along is no successor, nor is a copy onto an address that had the same contents.
- A bookmark follows its own file, even if a duplicate or any other surveyed page took its address.
- A folder's rule may cover an unmatched page, if it leads nowhere or to a possible successor, both in one step and for a browser that follows up to 20 redirects.
- A folder's rule may take a skipped page's bookmark only to the same file, the same contents or no page.
- The table has the exceptions that rules 2 and 4 need for skipped pages, so its rules may name them, though the report's lists don't.
- A folder that moves into itself, or whose name is taken, may need more rules than one, since rule 2 comes before rule 5.
- Of equally small tables, the one with narrower rules is chosen.
- If any page or folder can't be read, a page changes while it's read, or anything, even a backup, is added, removed or renamed during the scan, the command fails and prints no partial result. That goes for skipped folders too.
- A survey can't be saved inside the knowledge base. It doesn't record the folder's own path, so the whole knowledge base may be relocated.
