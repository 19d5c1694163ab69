"""What the Python scripts share. It has no #! line, so that it isn't run as one of them."""
import os
import resource
import subprocess
from typing import NamedTuple


class Run(NamedTuple):
    stdout: str
    stderr: str
    seconds: float  # of processor time


def run(*arguments, timeout=None):
    """Runs the built program, which has to succeed, and within any timeout that's given."""
    started = children_seconds()
    command = [os.environ["PROGRAM"], *arguments]
    ended = subprocess.run(command, check=True, capture_output=True, text=True, timeout=timeout)
    return Run(ended.stdout, ended.stderr, children_seconds() - started)


def children_seconds():
    usage = resource.getrusage(resource.RUSAGE_CHILDREN)
    return usage.ru_utime + usage.ru_stime


def read_rules(table):
    return dict(line.split("\t") for line in table.splitlines())


def resolve(address, rules):
    """Applies a table as README.md tells a server to, with no help from the program."""
    prefixes = [address[: at + 1] for at, char in enumerate(address) if char == "/"] + [address]
    prefix = max((prefix for prefix in prefixes if prefix in rules), key=len, default="")
    return rules.get(prefix, "") + address[len(prefix) :]
