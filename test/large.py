#!/usr/bin/env python3
"""Reshuffles a large knowledge base on a real disk, and follows every bookmark through the table.

It knows where each page went, and applies the rules by itself. An argument sets the number of
pages in each of the 200 folders.
"""
import os
import shutil
import sys
from pathlib import Path

from harness import read_rules, resolve, run

PER_FOLDER = int(sys.argv[1]) if len(sys.argv) > 1 else 100


def on_disk(address):
    return Path("kb" + address)


def write(address, text):
    on_disk(address).parent.mkdir(parents=True, exist_ok=True)
    on_disk(address).write_text(text)


def move(old, new, by_copying=False):
    on_disk(new).parent.mkdir(parents=True, exist_ok=True)
    if by_copying:
        shutil.copytree(on_disk(old), on_disk(new))
        shutil.rmtree(on_disk(old))
    else:
        on_disk(old).rename(on_disk(new))
    for address, home in homes.items():
        if home == old or (old.endswith("/") and home.startswith(old)):
            homes[address] = new + home[len(old):]


homes = {}
for team in range(10):
    for topic in range(20):
        for page in range(PER_FOLDER):
            address = f"/team{team}/topic{topic}/page{page}.md"
            write(address, f"About {address}\n" * 20)
            homes[address] = address
run("survey", "kb", "saved")

# Pages are deleted, and new ones take their numbers.
deleted = sorted(f"/team0/topic{topic}/page1.md" for topic in range(20))
for address in deleted:
    on_disk(address).unlink()
    del homes[address]
    write(f"/news{address}", f"In place of {address}\n")

move("/team0/", "/engineering/")
move("/engineering/topic3/", "/archive/")
move("/engineering/topic4/page0.md", "/team0/topic4/page0.md")
move("/team1/", "/people/sales/", by_copying=True)
move("/team2/", "/swap/")
move("/team3/", "/team2/")
move("/swap/", "/team3/")
move("/team4/topic0/page0.md", "/welcome.md")

tabled = run("compare", "kb", "saved", "--table")
rules = read_rules(tabled.stdout)
assert rules == {
    "/team0/": "/engineering/",
    "/team0/topic3/": "/archive/",
    "/team0/topic4/page0.md": "/team0/topic4/page0.md",
    "/team1/": "/people/sales/",
    "/team2/": "/team3/",
    "/team3/": "/team2/",
    "/team4/topic0/page0.md": "/welcome.md",
}, rules
for address, home in homes.items():
    assert resolve(address, rules) == home, address

report = run("compare", "kb", "saved").stdout
assert report.split("Vanished:\n")[1].split("\n\n")[0].split() == deleted

# The two teams that traded folders hide each other's pages.
hidden = sorted(address for address in homes if address.startswith(("/team2/", "/team3/")))
warning = "\nRedirected, though another page now has the address:\n"
warning += "".join(f"  {address}\n" for address in hidden)
assert report.endswith(warning)
assert tabled.stderr == report.splitlines(keepends=True)[0] + warning
