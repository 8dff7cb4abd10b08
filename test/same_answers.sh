#!/bin/sh
# Runs 20 days of a small version of the load in bench/. Every stream, report, digest and listing has
# to be the one that the first, untuned program gave.
set -eu

bench=$(dirname "$0")/../bench

check() {
  python3 "$bench/make_load.py" load 10000 "$1"
  python3 "$bench/time_load.py" "$PROGRAM" load work 20 > times
  grep -q "answers: $2" times || { cat times; exit 1; }
}

check ordinary df24aaafd383eaa0
check tangled 7f5e8cd803c473d1
