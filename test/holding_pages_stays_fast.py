#!/usr/bin/env python3
"""Splits a folder into equal batches that each mislead a few readers if they win its rule.

That mustn't make a comparison much slower, wherever the batches are, and however many other pages
have no home and so might be misled too.
"""
import os
from pathlib import Path

from harness import read_rules, resolve, run

BATCHES = range(150)
BATCH_SIZE = 200
LAYOUTS = ["archive/{}", "archive/{}/tickets", "tickets/filed/{}", "year{}", "now/{}"]
NOTES = ["links.md", "notes.md"]


def write(path, text=None):
    Path(path).parent.mkdir(parents=True, exist_ok=True)
    Path(path).write_text(text or path)


for batch in BATCHES:
    for name in [f"{batch}/index.md"] + [f"{batch}-{page}.md" for page in range(BATCH_SIZE)]:
        write(f"before/tickets/{name}", name)
        write(f"batches/{batch}/{name}", name)
    for name in NOTES:
        write(f"before/tickets/{batch}/{name}")

# These pages are deleted or skipped. Two rules in turn send those in /next/ nowhere.
for page in range(10_000):
    for folder in ["tickets", "print", "next"]:
        write(f"before/{folder}/gone{page}.md")
for page in range(10):
    was, now = ("next", "now") if page < 3 else ("now", "old")
    write(f"before/{was}/{page}.md", f"Version {page}")
    write(f"after/{now}/{page}.md", f"Version {page}")
run("survey", "before", "saved")

for layout in LAYOUTS:
    homes = {batch: f"after/{layout.format(batch)}" for batch in BATCHES}
    for batch, home in homes.items():
        os.renames(f"batches/{batch}", home)
    plain = run("compare", "after", "saved", "--table", "--skip", "/print/")

    strangers = [f"{home}/{batch}/{name}" for batch, home in homes.items() for name in NOTES]
    for path in strangers:
        write(path)
    tabled = run("compare", "after", "saved", "--table", "--skip", "/print/")
    assert tabled.seconds < 3 * plain.seconds, (
        f"in {layout}, {plain.seconds:.1f} s became {tabled.seconds:.1f} s"
    )

    rules = read_rules(tabled.stdout)
    for address in (f"/tickets/{batch}/{name}" for batch in homes for name in NOTES):
        assert not os.path.exists(f"after{resolve(address, rules)}"), address

    for path in strangers:
        os.remove(path)
    for batch, home in homes.items():
        os.renames(home, f"batches/{batch}")
