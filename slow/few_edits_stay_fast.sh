#!/bin/sh
# Runs test/few_edits_stay_fast.py on 400,000 folders. Start it in an empty folder, with the built
# program in $PROGRAM.
exec "$(dirname "$0")/../test/few_edits_stay_fast.py" 400 1000
