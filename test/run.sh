#!/bin/sh
# Checks that the built program, $PROGRAM, starts. It runs in an empty folder.
set -e

"$PROGRAM" --help | grep -q usage
