#!/bin/sh
# Checks that the work follows the size of the change, and tries large tangles of moves.
set -eu

carry() { timeout 60 "$PROGRAM" "$@"; }

# Prints the script that an awk program makes.
script() { awk "BEGIN { $1 }"; }

start_volumes() {
  rm -f home away
  carry init home
  carry init away
  carry snapshot home 0
  latest=0
}

# Runs a script on home, and carries the result to away. What `send` says is left in `report`.
change() {
  script "$1" | carry edit home
  carry snapshot home $((latest + 1))
  carry send home $((latest + 1)) stick --from $latest 2> report
  size_before=$(wc -c < away)
  carry receive away stick
  growth=$(($(wc -c < away) - size_before))
  latest=$((latest + 1))
  carry list home > expected
  carry list away | cmp - expected
}

reported() { sed -n "s/.*$1: \([0-9]*\).*/\1/p" report; }

check() { test "$@" || { echo "change $latest: expected $*"; cat report; exit 1; }; }

# Among 200,000 files, two folders of 1,000 trade names, and one byte changes.
start_volumes
change 'for (d = 0; d < 200; d++) {
  print "mkdir d" d
  for (f = 0; f < 1000; f++) print "create d" d "/f" f " text-" d "-" f
}'
change 'print "move d5 t\nmove d6 d5\nmove t d6\nwrite d7/f7 3 X"'
check "$(reported operations)" -eq 4
check "$(reported contents)" -eq 1
check "$(reported 'blocks read')" -le 60
check "$growth" -le 50000

# 50,000 pairs of files trade names.
change 'for (d = 0; d < 100; d++) for (f = 0; f < 1000; f += 2) {
  a = "d" d "/f" f; b = "d" d "/f" f + 1
  print "move " a " t\nmove " b " " a "\nmove t " b
}'
check "$(reported 'temporary names')" -eq 50000
check "$(reported contents)" -eq 0

# 100,000 names of one file come and go, and 100,000 files go round one circle.
start_volumes
change 'print "create l0 text"; for (i = 1; i < 100000; i++) print "link l0 l" i'
check "$(reported contents)" -eq 4
change 'for (i = 0; i < 100000; i++) print "remove l" i "\ncreate f" i'
change 'print "move f0 f100000"
  for (i = 0; i < 100000; i++) print "move f" i + 1 " f" i'
check "$(reported 'temporary names')" -eq 1

# 2,000 folders, each inside the last and all with one name, are nested in a shuffled order.
start_volumes
change 'path = "x"; for (i = 0; i < 2000; i++) { print "mkdir " path; path = path "/x" }'
change 'print "move x t0"
  for (i = 1; i < 2000; i++) print "move t" i - 1 "/x t" i
  path = "x"
  for (i = 0; i < 2000; i++) { print "move t" i * 773 % 2000 " " path; path = path "/x" }'

# Of 3,000 nested folders, the outer half move into the innermost. They have to wait while the inner
# half are renamed from the bottom up, each after a file has made way, since only the last of those
# takes it out of them.
start_volumes
change 'for (i = 0; i <= 3000; i++) print "mkdir t" i
  for (i = 1500; i < 2999; i++) print "create t" i "/n"
  for (i = 3000; i > 0; i--) print "move t" i " t" i - 1 "/d" i
  print "create n"'
change 'for (i = 1; i <= 3000; i++) print "move t" i - 1 "/d" i " t" i
  for (i = 0; i < 1500; i++) print "move t" i " t3000/d" i
  print "move t2998/n free"
  for (i = 2998; i > 1500; i--) print "move t" i - 1 "/n t" i "/d" i + 1
  print "move n t1500/d1501\nmove t3000 t2999/d3000"
  for (i = 2999; i > 1500; i--) print "move t" i " t" i - 1 "/n"
  print "move t1500 n"'
check "$(reported operations)" -eq 4500
check "$(reported 'temporary names')" -eq 0

# A log of 100,000 blocks is zeroed from its start again and again, a block further each time.
start_volumes
change 'print "create log"; for (i = 0; i < 100000; i++) print "write log " i * 4096 " x"'
change 'for (i = 1; i < 100000; i++) print "zero log 0 " i * 4096'
check "$(reported operations)" -eq 99999
