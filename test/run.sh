#!/bin/sh
# Runs the built program, $PROGRAM, on a real disk. It starts in an empty folder.
set -eu

mkdir -p kb/docs
echo a > kb/docs/a.md
mkfifo kb/pipe
ln -s kb site
test "$("$PROGRAM" survey site saved)" = "Surveyed 1 page."
