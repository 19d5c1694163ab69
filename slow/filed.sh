#!/bin/sh
# Runs test/filed.py on 400,000 folders. Start it in an empty folder, with the built program in
# $PROGRAM.
exec "$(dirname "$0")/../test/filed.py" 400 1000
