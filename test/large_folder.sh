#!/bin/sh
# Imports and exports 200,000 real files and 1 GB, and checks that a small change is little work.
set -eu

carry() { timeout 120 "$PROGRAM" "$@"; }

check() { test "$@" || { echo "expected $*"; exit 1; }; }

python3 - <<'END'
import os
for d in range(200):
    os.makedirs(f"here/d{d}")
    for f in range(1000):
        with open(f"here/d{d}/f{f}", "wb") as file:
            file.write(os.urandom(4000))
with open("here/film", "wb") as file:
    file.write(os.urandom(200_000_000))
END

carry init v
carry import v here
carry snapshot v 1

# An export that's killed is finished by the next.
timeout -s KILL 1.5 "$PROGRAM" export v there || true
carry export v there
diff -r here there

size=$(wc -c < v)
carry import v here
check "$(wc -c < v)" -eq "$size"

mv here/d5 here/moved
echo edited >> here/d7/f7
carry import v here
check "$(($(wc -c < v) - size))" -le 50000
carry snapshot v 2
carry send v 2 stick --from 1 2> /dev/null
check "$(wc -c < stick)" -le 200

# It reads the moved folder's 4 MB in the volume and in the folder, and little else.
if test -r /proc/self/io; then
  script='"$0" "$@" && sed -n "s/rchar: //p" /proc/$$/io'
  check "$(sh -c "$script" "$PROGRAM" export v there --from 1)" -le 10000000
else
  carry export v there --from 1
fi

for name in moved d7; do diff -r here/$name there/$name; done
test ! -e there/d5

# With all but one of the folders skipped, it's as if they weren't there.
carry init few
carry import few here --skip 'd*' --skip film
check "$(carry list few | wc -l)" -eq 1001

# The other 199,000 files are build products in a folder that's removed.
carry snapshot few 1
mv there/d* there/moved/
mkdir nothing
carry import few nothing
carry export few there --from 1 --skip 'd*' 2> message
grep -q 'moved: kept' message
check "$(find there/moved -type f | wc -l)" -eq 199000
