#!/bin/sh
# Runs test/pace.py in full. Start it in an empty folder, with the built program's path in $PROGRAM.
exec "$(dirname "$0")/../test/pace.py" --full
