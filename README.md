# reshuffle

Compares a knowledge base before and after it's reorganized, and boils the moved pages down to a few
prefix redirects. It also lists the pages that vanished or have several possible successors. It runs
on Linux, and only reads the knowledge base.

## Running it
Build it with `stet release -o out/reshuffle`, and put out/ on your PATH. Survey the folder before
anything moves, and compare afterward, each time while nobody is editing.

    mkdir -p kb/docs
    for page in setup deploy oncall lunch index fax; do echo "About $page" > kb/docs/$page.md; done
    reshuffle survey kb before.survey

    mv kb/docs kb/guides
    mkdir kb/docs && mv kb/guides/index.md kb/docs/
    rm kb/guides/fax.md
    reshuffle compare kb before.survey

That prints:

    6 pages surveyed: 1 stayed put, 4 moved, 1 vanished, 0 with several possible successors.

    Redirects (the longest matching prefix wins):
      /docs/ -> /guides/
      /docs/index.md stays

    Vanished:
      /docs/fax.md

`reshuffle compare kb before.survey --table > redirects.tsv` writes just the rules, each as a prefix,
a tab and its replacement. The exit code is 1 if something can't be read or saved, and 2 for a wrong
command line.

## Using the table
- A prefix that ends in a slash matches everything below that folder. Any other matches one page.
- Replace the longest matching prefix, **once**. A rule that maps a prefix to itself is an exception,
  and means "don't redirect".
- If pages took each other's addresses, the report lists those addresses. Look at them before you
  serve the table as HTTP redirects, since a browser would ask again and be redirected twice.
- Spaces, `%`, `?`, `#`, unprintable characters and bytes that aren't UTF-8 are written as `%XX`.

## How a page is found
1. It stayed put if its address has the same file, or the same contents.
2. Otherwise it's looked for by identity: its disk, file number and time of birth. That finds a page
   that was moved and then edited in place. Where there's no time of birth, the number only counts if
   the contents and the modification time are unchanged too.
3. Then it's looked for by its contents (SHA-256), which finds a page that was copied.

A page that got both a new file and new contents can't be traced. It has stayed put if a new file has
its address, and has vanished otherwise.

## What's proved and what's tested
Proved, for any two lists of pages, about the table in memory:
- With the longest matching prefix winning, it sends every page that was found to have moved to its
  new home in one step.
- A page is never redirected if its address still has the same contents, or the same file by number
  and birth. No other present page is redirected either, unless its address was a moved page's.
- A page only counts as moved to one with the same contents, or the same number *and* birth, so never
  by a file number alone.
- No surveyed address is redirected to an existing page without that same evidence.

It's also proved that `compare` changes no file, and that `survey` can only create a new one.

Only tested:
- That moved pages are found, and that the rest are rightly called rewritten in place, vanished or
  ambiguous.
- That no table is smaller for the same destinations, against an exhaustive search of small trees. A
  page with no successor is held at its address once a rule would mislead its readers, and that
  choice may cost more rules than the best one.
- Reading the disk, printing the report and the table, keeping the survey outside the knowledge base,
  refusing a damaged survey, and saving one whole or not at all.

On 500,000 small pages that were in the disk's cache, a survey took 5 s, and a comparison 7 s and
420 MB.
