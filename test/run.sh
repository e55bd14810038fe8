#!/bin/sh
# Tries the built program, $PROGRAM, on a real disk. It runs in an empty folder.
set -eu

"$PROGRAM" pool add home/red 40MB
test -f pool/home/red/catalog
