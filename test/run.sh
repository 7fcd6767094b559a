#!/bin/sh
# Runs the built program, $PROGRAM, in an empty folder.
set -eu

printf 'a;\nb;\n' > dump
"$PROGRAM" < dump | cmp - dump
