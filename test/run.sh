#!/bin/sh
# Runs the built program, $PROGRAM, on real sparse files. It starts in an empty folder.
set -eu

MIB=1048576

# Runs the program, checks its exit code, and leaves its report in the file out, without padding.
# It asks for no margin, so that the exit code doesn't depend on how full this disk is.
survey() {
  expected_code=$1
  shift
  code=0
  "$PROGRAM" --bytes --margin 0 "$@" > raw 2> err || code=$?
  tr -s ' ' < raw | sed 's/^ //' > out
  if [ "$code" != "$expected_code" ]; then
    echo "$*: expected exit code $expected_code, but got $code: $(cat err raw)"
    exit 1
  fi
}

expect_line() {
  grep -qx -- "$1" out || { echo "expected the line '$1', but got: $(cat raw)"; exit 1; }
}

# Writes a mebibyte of zeros into a file, that many mebibytes in.
write_zeros() { dd if=/dev/zero of="$1" bs=$MIB seek="$2" count=1 conv=notrunc status=none; }

# Written zeros aren't holes, before or after they reach the disk.
mkdir -p srv/ann srv/bob
truncate -s 8M srv/ann/disk
write_zeros srv/ann/disk 0
write_zeros srv/ann/disk 5
for _ in cached synced; do
  survey 0 srv
  expect_line "$((6 * MIB)) B $((8 * MIB)) B $((2 * MIB)) B $((6 * MIB)) B ann/disk"
  sync srv/ann/disk
done

# A second name, a symbolic link and a pipe add nothing. The folder itself may be a link.
truncate -s 1M outside
ln srv/ann/disk srv/bob/same
ln -s ../../outside srv/bob/link
ln -s ../.. srv/bob/up
mkfifo srv/bob/pipe
ln -s srv alias
survey 0 alias
expect_line "Still promised $((6 * MIB)) B"

# A file is only handed back with the last of its names, which may be outside the folder.
survey 0 srv --without ann
expect_line "Data handed back: 0 B"
survey 0 srv --without ann --without bob
expect_line "Data handed back: $((2 * MIB)) B"
expect_line "No longer promised: $((6 * MIB)) B"
ln srv/ann/disk backup
survey 0 srv --without ann --without bob
expect_line "Data handed back: 0 B"
expect_line "No longer promised: 0 B"
rm backup

# The data isn't read, which would move this access time.
touch -a -d @1000000000 srv/ann/disk
survey 0 srv
test "$(stat -c %X srv/ann/disk)" = 1000000000

# Neither an odd name nor a path that's too long to open can hide a file.
mkdir odd
truncate -s 1M "odd/$(printf 'a\377\nb')"
long=$(printf '%0200d' 0)
mkdir deep
truncate -s 2M deep/disk
for _ in $(seq 25); do mkdir above; mv deep "above/$long"; mv above deep; done
mv deep odd
survey 0 odd
rm -r odd
expect_line "Still promised $((3 * MIB)) B"

# Reserved space is spent already. Where it can't be told from a hole, the figure is an estimate.
mkdir reserved
truncate -s 8M reserved/disk
fallocate -o 1M -l 3M reserved/disk
survey 0 reserved
if [ "$(stat -f -c %T .)" = tmpfs ]; then
  expect_line "Still promised ~$((8 * MIB)) B (estimate)"
else
  expect_line "Still promised $((5 * MIB)) B"
fi

# Each way of changing is told from the others, even after a rename.
mkdir busy
truncate -s 8M busy/up busy/down busy/spotty busy/trimmed
write_zeros busy/trimmed 3
survey 0 busy --history kept
write_zeros busy/up 0
write_zeros busy/down 7
write_zeros busy/spotty 2
write_zeros busy/spotty 5
fallocate --punch-hole -o 3M -l 1M busy/trimmed
mv busy/up busy/renamed
survey 0 busy --history kept

# Checks that the section with this title has just this file.
expect_only() {
  grep -A 2 -x "Files $1: 1" out | grep -q " $2\$" || { echo "$2 isn't $1: $(cat raw)"; exit 1; }
}

expect_only 'filling steadily from the start' renamed
expect_only 'filling steadily from the end' down
expect_only 'filling at scattered places' spotty
expect_only 'handing space back' trimmed

survey 2 srv --history kept
survey 2 alias --history srv/ann/kept
test ! -e srv/ann/kept
survey 2 srv --history unmade --without zed
test ! -e unmade
survey 2 missing
survey 2 outside
