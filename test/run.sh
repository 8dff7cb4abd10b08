#!/bin/sh
# Carries changes between two volumes with the built program, $PROGRAM, in an empty folder.
set -eu

carry() { "$PROGRAM" "$@"; }

carry init home
carry init away
head -c 3000000 /dev/urandom > photo
printf 'mkdir a\nmkdir a/b\n' | carry edit home
carry put home a/b/photo photo
carry snapshot home monday
carry send home monday - | carry receive away -
carry cat away a/b/photo | cmp - photo

# The folders trade places, and five bytes of the photo change.
printf 'move a/b t\nmove a t/b\nmove t a\n' | carry edit home
printf 'hello' | dd of=photo bs=1 seek=1000000 conv=notrunc 2> /dev/null
carry put home a/photo < photo
carry snapshot home tuesday
carry send home tuesday stick --from monday
test "$(wc -c < stick)" -lt 200
carry receive away stick
carry cat away a/photo | cmp - photo
test "$(carry snapshots home)" = "$(carry snapshots away)"

# The volume has moved on, so the same stream is now refused.
cp away before
code=0
carry receive away stick || code=$?
test "$code" = 1
cmp away before

# A stream can go down a named pipe, which the check for a volume there mustn't open.
mkfifo pipe
cat pipe > piped &
carry send home tuesday pipe --from monday
wait
cmp piped stick

# Writers that start together take turns, and none of their changes is lost.
for n in 1 2 3 4 5 6 7 8; do echo "create parallel$n $n" | carry edit home & done
wait
test "$(carry list home | grep -c parallel)" = 8

# A line may be longer than a batch, and lines are counted across batches.
{ printf 'create long '; head -c 9000000 /dev/zero | tr '\0' x; printf '\n\nremove long\n'; } > long
carry edit home long
cat long long long | carry edit home
echo 'remove long' >> long
carry edit home long 2>&1 | grep -q "line 4: long: there's no such file"

# A name on the command line is the bytes that were typed, just as it is in a script.
rare=$(printf '\364\217\273\277')  # U+10FEFF, which std also uses to stand for the byte 0xff
echo "create $rare text" | carry edit home
carry snapshot home "$rare"
test "$(carry cat home "$rare" -s "$rare")" = text
cp home before
latin1=$(printf 'caf\351')
for arguments in "put home $latin1 photo" "cat home $(printf '\377')" "snapshot home $latin1" \
  "list home -s $latin1" "restore home $latin1" "send home $latin1 stick" \
  "send home monday stick --from $latin1" "receive home stick --onto $latin1" \
  "receive home stick --onto monday --as $latin1"; do
  code=0
  carry $arguments 2> message || code=$?
  test "$code" = 2
  grep -q 'has to be UTF-8' message
done
cmp home before
