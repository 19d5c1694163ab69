#!/usr/bin/env python3
"""Moves 100,000 pages of 40 lines that share a template, and mends their links in new files.

Work that grew with the number of pairs of pages would take hours.
"""
from pathlib import Path

from harness import run

MOST_SECONDS = 60
PAGES = [(f"topic{number // 1000}", f"page{number}.md") for number in range(100_000)]
TEMPLATE = "".join(f"Line {number} of the template\n" for number in range(10))
HANDBOOK = [f"Rule {number} of the handbook\n" for number in range(30_000)]


def write_site(top, folder, footer):
    for topic in {topic for topic, _ in PAGES}:
        Path(top, folder, topic).mkdir(parents=True)
    for topic, name in PAGES:
        own = f"Paragraph # of {name}, which says something that no other page does.\n"
        text = "".join(own.replace("#", str(number)) for number in range(29))
        link = f"See /{folder}/{topic}/{name}\n"
        Path(top, folder, topic, name).write_text(TEMPLATE + text + link + footer)
    Path(top, folder, "handbook.md").write_text("".join(HANDBOOK) + f"See /{folder}/\n")


write_site("before", "docs", footer="")
assert run("survey", "before", "saved", timeout=MOST_SECONDS).stdout == "Surveyed 100,001 pages.\n"

# Every page now quotes one long page, though too little of it to keep its text.
write_site("after", "guides", footer="".join(HANDBOOK[:3]))
moves = {f"{topic}/{name}": "29 of 30" for topic, name in PAGES}
moves["handbook.md"] = "30000 of 30001"
assert run("compare", "after", "saved", timeout=MOST_SECONDS).stdout == (
    "100,001 pages surveyed: 0 stayed put, 100,001 moved, 0 vanished, "
    "0 with several possible successors.\n"
    "\nRedirects (the longest matching prefix wins):\n  /docs/ -> /guides/\n"
    "\nMoved and edited:\n"
    + "".join(f"  /docs/{page} -> /guides/{page} ({moves[page]} lines)\n" for page in sorted(moves))
)

# Skipped pages aren't found by their lines, so the folder's rule mustn't take them anywhere.
topics = tuple(f"topic{number}/" for number in range(10))
options = [f"--skip=/{folder}/{topic}" for folder in ("docs", "guides") for topic in topics]
rest = sorted(page for page in moves if not page.startswith(topics))
assert run("compare", "after", "saved", *options, timeout=MOST_SECONDS).stdout == (
    "90,001 pages surveyed: 0 stayed put, 90,001 moved, 0 vanished, "
    "0 with several possible successors.\n"
    "\nRedirects (the longest matching prefix wins):\n  /docs/ -> /guides/\n"
    + "".join(f"  /docs/{topic} stays\n" for topic in topics)
    + "\nMoved and edited:\n"
    + "".join(f"  /docs/{page} -> /guides/{page} ({moves[page]} lines)\n" for page in rest)
)
