#!/bin/sh
# Tests the output and exit codes of the built program, $PROGRAM. It runs in an empty folder.
set -eu

# Runs a command, saves what it prints in the files out and err, and checks its exit code.
expect_exit() {
  expected_code=$1
  shift
  code=0
  "$@" > out 2> err || code=$?
  if [ "$code" != "$expected_code" ]; then
    echo "$*: expected exit code $expected_code, but got $code: $(cat err)"
    exit 1
  fi
}

expect_text() {
  grep -qF -- "$2" "$1" || { echo "expected '$2' in $1, but got: $(cat "$1")"; exit 1; }
}

export TZ=UTC
mkdir acme birch
touch -d '2020-03-02 09:10' acme/outline.odt
touch -d '2020-03-02 09:30' "birch/$(printf 'caf\351').odt"
touch -d '+1 year' birch/wrong-clock.odt
ln acme/outline.odt birch/shared.odt
ln -s .. acme/loop
mkfifo acme/pipe

expect_exit 0 "$PROGRAM" --month 2020-03 acme birch
expect_text out 'Mon 2020-03-02  total 0h30'
expect_text out '09:10  outline.odt (also named birch/shared.odt)'
expect_text out '1 file dated in the future'
expect_text out 'later saves erase earlier evidence'

# tar keeps the dates that someone else's saves gave these.
mkdir rfp
for hour in $(seq 10 21); do touch -d "2020-03-03 $hour:00" "rfp/$hour.pdf"; done
mkdir cedar
tar -cf - rfp | tar -xf - -C cedar
expect_exit 0 "$PROGRAM" --month 2020-03 cedar
expect_text out 'Whole period  total 0h00'
expect_text out '12 files unpacked, copied or moved in a machine burst'

# Nine are too few for --burst, but they still arrive together.
mkdir dogwood
tar -cf - rfp/1[0-8].pdf | tar -xf - -C dogwood
expect_exit 0 "$PROGRAM" --month 2020-03 dogwood
expect_text out 'Whole period  total 0h00'
expect_text out '9 files unpacked, copied or moved in a machine burst'

# Once the original is renamed, the other client's copy is the one that changed first.
mkdir elm fir
echo bios > elm/bios.odt
touch -d '2020-03-04 09:10' elm/bios.odt
cp -p elm/bios.odt fir
mv elm/bios.odt elm/bios-final.odt
expect_exit 0 "$PROGRAM" --month 2020-03 fir elm
expect_text out 'Whole period  total 0h00'
expect_text out '2 files in several projects with the same date and size'

# tar drops the fraction of a second from a copy's date.
mkdir ash bay
echo bios > ash/bios.odt
tar -C ash -cf - bios.odt | tar -C bay -xf -
expect_exit 0 "$PROGRAM" --from 2020-03-01 bay ash
expect_text out '1 file copied from another'

# The journal knows a project from any working folder, and keeps names that aren't UTF-8.
gum=$(printf 'gum\351')
mkdir "$gum"
touch -d '2020-03-05 09:10' "$gum/$gum.odt"
expect_exit 0 "$PROGRAM" --record --journal journal "$gum" elm
[ ! -s out ]
[ ! -s err ]
[ "$(stat -c %a journal)" = 600 ]
touch -d '2020-03-05 09:35' "$gum/$gum.odt"
expect_exit 0 env -C "$gum" "$PROGRAM" --month 2020-03 --journal ../journal .
expect_text out 'Whole period  total 0h35'
expect_text out "  $(pwd -P)/elm"
[ "$(grep -c 'from the journal' out)" = 1 ]
expect_exit 3 "$PROGRAM" --record --journal missing/journal elm

# Folders that can't be opened don't stop the recording of the others.
ln -s looped looped
expect_exit 1 "$PROGRAM" --record --journal partial missing looped out/client elm
for folder in missing looped out/client; do expect_text err "$folder"; done
expect_exit 0 "$PROGRAM" --month 2020-03 --journal partial fir
expect_text out "  $(pwd -P)/elm"
expect_exit 2 "$PROGRAM" --record --journal missing/journal missing elm
expect_text err inside

# A pattern needn't be UTF-8 either.
expect_exit 0 "$PROGRAM" --month 2020-03 --journal journal --ignore "$gum.*" "$gum"
expect_text out 'Whole period  total 0h00'
expect_text out 'Saves left out by --ignore: 2'

expect_exit 2 "$PROGRAM" missing
expect_text err 'no such file or folder'

expect_exit 3 sh -c '"$PROGRAM" acme > /dev/full'
expect_text err 'the output is incomplete'

expect_exit 0 "$PROGRAM" --help
expect_text out usage
