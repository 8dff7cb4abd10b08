#!/bin/sh
# Carries real folders with the built program, for what a simulated disk can't show. Each check is a
# function that starts in an empty folder of its own. To run only some, give their names.
set -eu

carry() { timeout 60 "$PROGRAM" "$@"; }

# Expects the exit code $1, and a message that has $2.
fails() {
  expected=$1 text=$2 code=0
  shift 2
  "$@" 2> message || code=$?
  test "$code" = "$expected" && grep -qF -- "$text" message || { cat message; exit 1; }
}

# Prints each path, its kind, its link's target and its number of names.
names() { (cd "$1" && find . ! -type d -printf '%p %y %l %n\n' -o -printf '%p\n' | sort); }

# Carries `here` to `there`. What `send` says is left in `report`.
journey() {
  carry import home here
  carry snapshot home $((day + 1))
  carry send home $((day + 1)) stick --from $day 2> report
  carry receive away stick
  carry export away there --from $day
  day=$((day + 1))
  test "$(names here)" = "$(names there)"
  diff -r --no-dereference here there
}

# Fills `here` with every kind of item and some odd names, and carries it to `there`.
first_journey() {
  rare=$(printf '\364\217\273\277')  # U+10FEFF, which std also uses to stand for the byte 0xff
  mkdir -p here/src/empty "here/$rare" outside
  head -c 3000000 /dev/urandom > here/src/photo
  echo text > "here/$rare/$rare"
  echo text > here/.carry-1
  echo text > "here/$(printf 'n%0254d' 0)"
  ln here/src/photo here/alias
  ln -s ../outside here/out
  ln -s "$(printf '/./\377//')" here/odd
  ln -P here/odd here/src/odd
  truncate -s 300M here/sparse
  echo middle | dd of=here/sparse bs=1 seek=100000000 conv=notrunc 2> /dev/null

  for volume in home away; do
    carry init $volume
    carry snapshot $volume 0
  done

  day=0
  journey
}

zeros_become_holes() {
  first_journey
  test "$(du -k there/sparse | cut -f1)" -lt 100
}

moves_send_no_contents_and_leave_other_files_alone() {
  first_journey
  touch -d 2001-01-01 there/sparse
  mv here/src here/t && mv here/alias here/src && mv here/t here/alias
  journey
  grep -q 'contents: 0$' report
  test "$(date -r there/sparse +%Y)" = 2001
}

a_link_that_led_outside_gives_way_to_a_folder() {
  first_journey
  rm here/out && mkdir here/out && echo text > here/out/file
  journey
  test -z "$(ls -A outside)"
}

a_rewritten_file_keeps_set_user_id() {
  first_journey
  chmod 4751 there/alias
  echo more >> here/alias
  journey
  test "$(stat -c %a there/alias)" = 4751
}

what_a_volume_cannot_hold_is_refused_and_changes_nothing() {
  first_journey
  cp home before
  mkfifo here/src/pipe
  fails 1 src/pipe carry import home here
  rm here/src/pipe
  touch "$(printf 'here/caf\351')"
  fails 1 'caf\xe9' carry import home here
  cmp home before
}

a_limit_on_file_sizes_is_like_a_full_disk() {
  first_journey
  limited() { (ulimit -f 100 && carry "$@"); }
  fails 2 again/alias limited export away again
  test -z "$(ls -A again)"
  carry export away again
  diff -r --no-dereference there again
}

a_file_too_large_for_the_disk_is_refused() {
  first_journey
  printf 'write alias 0 new\ncreate vast\nresize vast 72057594037927936\n' | carry edit away
  if ! truncate -s 72057594037927936 probe 2> /dev/null; then
    fails 1 vast carry export away there --from $day
    diff -r --no-dereference here there
  fi
}

skipping() { carry "$@" --skip __pycache__ --skip '*.o' --skip "$(printf '*\351')"; }

# Carries a package from `near` to `far`, by a volume that's itself skipped, and then leaves build
# products of every kind in both.
built_package() {
  mkdir -p near/pkg outside
  echo text > near/pkg/a.py
  echo text > outside/file
  carry init near/built.o
  skipping import near/built.o near
  carry snapshot near/built.o 1
  skipping export near/built.o far
  unbuilt=$(wc -c < near/built.o; carry list near/built.o)

  for place in near/pkg far/pkg far; do
    mkdir -p $place/__pycache__/deep
    echo $place > $place/__pycache__/deep/a.pyc
    python3 -c 'import socket, sys; socket.socket(socket.AF_UNIX).bind(sys.argv[1])' $place/socket.o
    truncate -s 1T $place/vast.o
    ln -s "$PWD/outside" $place/link.o
    touch "$place/$(printf 'caf\351')"
  done
}

build_products_are_passed_over() {
  built_package
  skipping import near/built.o near
  test "$(wc -c < near/built.o; carry list near/built.o)" = "$unbuilt"
}

build_products_stay_behind_when_a_package_is_renamed() {
  built_package
  mv near/pkg near/renamed
  skipping import near/built.o near
  fails 1 pkg/__pycache__ carry export near/built.o far --from 1
  cp near/built.o far/pkg/__pycache__/deep/v
  before=$(names far/pkg | grep -av "/a.py ")
  fails 0 'pkg: kept' skipping export far/pkg/__pycache__/deep/v far --from 1
  test "$(names far/pkg)" = "$before"
  test "$(ls -A far/renamed)" = a.py
  test "$(cat far/__pycache__/deep/a.pyc)" = far
  test -e outside/file
}

an_empty_pattern_is_a_wrong_command_line() {
  carry init v
  fails 2 --skip carry export v far --skip ''
}

# Creates the volume `deep`, whose one file has a path far longer than the system takes in one call,
# and the empty folder `nothing`.
deep_volume() {
  carry init deep
  awk 'BEGIN { for (i = 0; i < 600; i++) { print "mkdir " path "folder-name"; path = path "folder-name/" }
    print "create " path "file text" }' | carry edit deep
  mkdir nothing
}

a_very_long_path_is_exported_imported_and_removed() {
  deep_volume
  carry export deep nest
  carry import deep nest
  carry snapshot deep full
  carry init fresh
  carry import fresh nest
  test "$(carry list fresh)" = "$(carry list deep)"
  carry import deep nothing
  carry export deep nest --from full
  rmdir nest
}

a_skipped_item_on_a_very_long_path_keeps_its_folder() {
  deep_volume
  carry export deep nest/gone/build
  carry init v
  echo 'mkdir gone' | carry edit v
  carry snapshot v gone
  carry import v nothing
  fails 0 'gone: kept' carry export v nest --from gone --skip file
  test "$(find nest -name file | wc -l)" = 1
}

test $# -gt 0 || set -- \
  zeros_become_holes \
  moves_send_no_contents_and_leave_other_files_alone \
  a_link_that_led_outside_gives_way_to_a_folder \
  a_rewritten_file_keeps_set_user_id \
  what_a_volume_cannot_hold_is_refused_and_changes_nothing \
  a_limit_on_file_sizes_is_like_a_full_disk \
  a_file_too_large_for_the_disk_is_refused \
  build_products_are_passed_over \
  build_products_stay_behind_when_a_package_is_renamed \
  an_empty_pattern_is_a_wrong_command_line \
  a_very_long_path_is_exported_imported_and_removed \
  a_skipped_item_on_a_very_long_path_keeps_its_folder

for check; do
  echo "checking $check"
  mkdir "$check"
  (cd "$check"; "$check")
done
