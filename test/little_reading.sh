#!/bin/sh
# Checks how many bytes the built program really reads, for a small change to a large volume.
set -eu

if ! test -r /proc/self/io; then
  echo "the system doesn't count a process's reads" > "$SKIP_FILE"
  exit 0
fi

carry() { "$PROGRAM" "$@"; }

# A shell's count includes the commands that it has waited for.
bytes_read() { sh -c '"$0" "$@" && sed -n "s/rchar: //p" /proc/$$/io' "$PROGRAM" "$@"; }

check() { test "$1" -le 200000 || { echo "$2 read $1 bytes"; exit 1; }; }

carry init home
carry init away
awk 'BEGIN { print "mkdir d"; for (f = 0; f < 50000; f++) print "create d/" f " text-" f }' |
  carry edit home
head -c 30000000 /dev/urandom | carry put home d/film
carry snapshot home 0
carry send home 0 - | carry receive away -

day=0
for change in 'move d e' 'move e/film film' 'write film 15000000 changed' 'link film e/film' \
  'resize film 29990000' 'remove e/film' 'write e/25000 0 T'; do
  echo "$change" | carry edit home
  carry snapshot home $((day + 1))
  check "$(bytes_read send home $((day + 1)) stick --from $day)" "sending '$change'"
  check "$(bytes_read receive away stick)" "receiving '$change'"
  day=$((day + 1))
done

test "$(carry snapshots home)" = "$(carry snapshots away)"
