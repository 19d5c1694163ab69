#!/usr/bin/env python3
"""Takes 365 hard-linked snapshots of 50 files of 10 MB.

Reading a file again for each of its names would take minutes.
"""
import os
import subprocess

from harness import run


def output_in_time(*arguments):
    return run(*arguments, timeout=30).stdout


def all_stayed(count):
    return (
        f"{count} pages surveyed: {count} stayed put, 0 moved, 0 vanished, "
        "0 with several possible successors.\n"
    )


os.makedirs("kb/media")
os.makedirs("kb/.snapshots")
for number in range(50):
    with open(f"kb/media/{number}.pdf", "w") as file:
        file.write(f"File {number}")
        file.truncate(10_000_000)
output_in_time("survey", "kb", "saved")

for day in range(365):
    subprocess.run(["cp", "-al", "kb/media", f"kb/.snapshots/{day}"], check=True)
assert output_in_time("compare", "kb", "saved", "--skip", "/.snapshots/") == all_stayed("50")
assert output_in_time("compare", "kb", "saved") == all_stayed("50")
assert output_in_time("survey", "kb", "whole") == "Surveyed 18,300 pages.\n"
assert output_in_time("compare", "kb", "whole") == all_stayed("18,300")
