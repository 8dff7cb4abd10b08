#!/bin/sh
# Tries the built program, $PROGRAM, in an empty folder.
set -eu

"$PROGRAM" init volume
"$PROGRAM" snapshot volume start
"$PROGRAM" snapshots volume | grep -q ' start$'
