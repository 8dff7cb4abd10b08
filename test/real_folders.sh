#!/bin/sh
# Carries a real folder with the built program, for what a simulated disk can't show.
set -eu

carry() { timeout 60 "$PROGRAM" "$@"; }

# Expects the exit code $1, and a message that has $2.
fails() {
  expected=$1 text=$2 code=0
  shift 2
  "$@" 2> message || code=$?
  test "$code" = "$expected" && grep -qF -- "$text" message || { cat message; exit 1; }
}

# Prints each path, its kind, its link's target and its number of names.
names() { (cd "$1" && find . ! -type d -printf '%p %y %l %n\n' -o -printf '%p\n' | sort); }

# Carries `here` to `there`. What `send` says is left in `report`.
day=0
journey() {
  carry import home here
  carry snapshot home $((day + 1))
  carry send home $((day + 1)) stick --from $day 2> report
  carry receive away stick
  carry export away there --from $day
  day=$((day + 1))
  test "$(names here)" = "$(names there)"
  diff -r --no-dereference here there
}

for volume in home away; do carry init $volume && carry snapshot $volume 0; done
rare=$(printf '\364\217\273\277')  # U+10FEFF, which std also uses to stand for the byte 0xff
mkdir -p here/src/empty "here/$rare" outside
head -c 3000000 /dev/urandom > here/src/photo
echo text > "here/$rare/$rare"
echo text > here/.carry-1
echo text > "here/$(printf 'n%0254d' 0)"
ln here/src/photo here/alias
ln -s ../outside here/out
ln -s "$(printf '/./\377//')" here/odd
ln -P here/odd here/src/odd
truncate -s 300M here/sparse
echo middle | dd of=here/sparse bs=1 seek=100000000 conv=notrunc 2> /dev/null
journey
test "$(du -k there/sparse | cut -f1)" -lt 100

# Moves send no contents, and a file that's left alone keeps its time.
touch -d 2001-01-01 there/sparse
mv here/src here/t && mv here/alias here/src && mv here/t here/alias
journey
grep -q 'contents: 0$' report
test "$(date -r there/sparse +%Y)" = 2001

# A link that led outside gives way to a folder.
rm here/out && mkdir here/out && echo text > here/out/file
chmod 4751 there/src
echo more >> here/src
journey
test -z "$(ls -A outside)"
test "$(stat -c %a there/src)" = 4751

# What a volume can't hold is refused, and the volume stays as it was.
cp home before
mkfifo here/out/pipe
fails 1 out/pipe carry import home here
rm here/out/pipe
touch "$(printf 'here/caf\351')"
fails 1 'caf\xe9' carry import home here
cmp home before

# Build products of any kind are passed over, and stay behind when a package is renamed.
skipping() { carry "$@" --skip __pycache__ --skip '*.o' --skip "$(printf '*\351')"; }
build() {
  mkdir -p "$1/__pycache__/deep" && echo "$1" > "$1/__pycache__/deep/a.pyc"
  python3 -c 'import socket, sys; socket.socket(socket.AF_UNIX).bind(sys.argv[1])' "$1/socket.o"
  truncate -s 1T "$1/vast.o"
  ln -s "$PWD/here" "$1/link.o"
  touch "$1/$(printf 'caf\351')"
}

mkdir -p near/pkg && echo text > near/pkg/a.py
carry init near/built.o
skipping import near/built.o near
carry snapshot near/built.o 1
skipping export near/built.o far
for place in near/pkg far/pkg far; do build $place; done
before=$(wc -c < near/built.o; carry list near/built.o)
skipping import near/built.o near
test "$(wc -c < near/built.o; carry list near/built.o)" = "$before"

mv near/pkg near/renamed
skipping import near/built.o near
fails 1 pkg/__pycache__ carry export near/built.o far --from 1
cp near/built.o far/pkg/__pycache__/deep/v
before=$(names far/pkg | grep -av "/a.py ")
fails 0 'pkg: kept' skipping export far/pkg/__pycache__/deep/v far --from 1
test "$(names far/pkg)" = "$before"
test "$(ls -A far/renamed)" = a.py
test "$(cat far/__pycache__/deep/a.pyc)" = far
test -e here/sparse
fails 2 --skip carry export near/built.o far --skip ''

# A limit on files' sizes is like a full disk.
limited() { (ulimit -f 100 && carry "$@"); }
fails 2 photo limited export away again
test -z "$(ls -A again)"
carry export away again
diff -r --no-dereference there again

# A file of 2^56 bytes is a hole, or is refused if this disk's files can't be that large.
printf 'write src 0 new\ncreate vast\nresize vast 72057594037927936\n' | carry edit away
if ! truncate -s 72057594037927936 probe 2> /dev/null; then
  fails 1 vast carry export away there --from $day
  diff -r --no-dereference there again
fi

# A path may be far longer than the system takes in one call.
carry init deep
awk 'BEGIN { for (i = 0; i < 600; i++) { print "mkdir " path "folder-name"; path = path "folder-name/" }
  print "create " path "file text" }' | carry edit deep
carry export deep nest
carry import deep nest
carry snapshot deep full
carry init shallow
carry import shallow nest
test "$(carry list shallow)" = "$(carry list deep)"
mkdir nothing
carry import deep nothing
carry export deep nest --from full
rmdir nest

# So may the way to a skipped item in a folder that would go.
printf 'mkdir gone\n' | carry edit deep
carry snapshot deep gone
carry import deep nothing
carry export deep nest/gone/build -s full
fails 0 'gone: kept' carry export deep nest --from gone --skip file
test "$(find nest -name file | wc -l)" = 1
