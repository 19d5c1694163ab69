#!/usr/bin/env python3
"""Files the folders /tickets/N/ in equal batches, as /archive/T/N/, and then edits a few pages.

The batches tie for the rule on /tickets/, and whichever has it misleads the readers of its edited
pages. Making the whole table again for each batch would take many times as long. Arguments set the
number of batches and their size.
"""
import os
import subprocess
import sys
from pathlib import Path

from harness import read_rules, run

BATCHES, BATCH_SIZE = map(int, sys.argv[1:] or (200, 500))
TICKETS = range(BATCHES * BATCH_SIZE)
ANNOTATED = TICKETS[:: BATCH_SIZE // 2]
NOTES = ["links.md", "notes.md"]


def home(ticket):
    return f"/archive/{ticket // BATCH_SIZE}/{ticket}/"


for ticket in TICKETS:
    os.makedirs(f"kb/tickets/{ticket}")
    for name in ["index.md"] + NOTES * (ticket in ANNOTATED):
        Path(f"kb/tickets/{ticket}/{name}").write_text(f"{name} of /tickets/{ticket}/\n")
run("survey", "kb", "saved")

for ticket in TICKETS:
    os.renames(f"kb/tickets/{ticket}", f"kb{home(ticket)}".rstrip("/"))
unedited = run("compare", "kb", "saved", "--table")

edited = [f"kb{home(ticket)}{name}" for ticket in ANNOTATED for name in NOTES]
subprocess.run(["sed", "-i", "s,/tickets/,/archive/,", *edited], check=True)
tabled = run("compare", "kb", "saved", "--table")

rules = {"/tickets/": "/archive/0/"}
for ticket in TICKETS[BATCH_SIZE:]:
    rules[f"/tickets/{ticket}/index.md"] = f"{home(ticket)}index.md"
for ticket in ANNOTATED:
    for name in NOTES if ticket < BATCH_SIZE else [""]:
        rules[f"/tickets/{ticket}/{name}"] = f"/tickets/{ticket}/{name}"
assert read_rules(tabled.stdout) == rules
assert f"{len(TICKETS):,} moved, {len(edited):,} vanished" in tabled.stderr
assert tabled.seconds < 3 * unedited.seconds, (
    f"{unedited.seconds:.1f} s became {tabled.seconds:.1f} s"
)
