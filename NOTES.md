# Notes

## Open questions about the spec
- **A page turns up elsewhere, and a new file has its old address. Did it move?** An editor that saves by renaming `a.md` to `a.md~` leaves just what archiving a page and writing a new one does. So it's listed as having several possible successors, and isn't redirected. It counts as moved only if another surveyed page took its address.
- **May a folder's rule cover a page that wasn't matched?** Yes, if that leads nowhere, or to one of the page's possible successors. An exception for every deleted page would swamp the table.
- **Is a deleted page redirected to a duplicate that was there all along?** No, it's listed as vanished. Pages often share boilerplate.

## Rules that must always hold
1. With the longest matching prefix winning, the table sends my bookmark to its page's new home in one step.
2. A page that stayed put is never redirected, and no rule hides a new page.
3. A reused file number alone is never taken as proof of a move.
4. If my page vanished or has several possible successors, the editors are told, and I'm never redirected to an unrelated page.
5. The table is compact: a folder that moved whole takes one rule, however many pages it has.
6. The knowledge base is never changed, and a saved survey is never overwritten.
