#!/bin/sh
# Checks a damaged package of 4 GB, which mustn't hold up another section, take memory of its size
# or be read again while it's unchanged. The file is sparse, and is never copied.
set -e
. "$(dirname "$0")/helpers.sh"
deadline=300

size=4000000000
mkdir -p m/incoming/pool
truncate -s $size m/incoming/pool/huge.deb
printf 'Filename: pool/huge.deb\nSize: %s\nSHA256: %064d\n' $size 0 > list
send_index huge 01 < list

"$PROGRAM" m --settle 100ms --memory 16 &
watcher=$!
trap 'kill $watcher' EXIT

bytes_read() { sed -n 's/^rchar: //p' /proc/$watcher/io; }
has_begun() { test "$(bytes_read)" -gt 10000000; }
has_two_wrong() { test "$(grep -c 'wrong contents' m/public/status.html)" = 2; }

# The watcher is slowed down, so that the check outlasts its pauses between looks on any machine.
wait_for has_begun
kill -STOP $watcher
send_index small 01 < /dev/null
until test -e m/public/dists/small/Release || test "$(bytes_read)" -ge $size; do
  sleep 0.1
  kill -CONT $watcher
  sleep 0.01
  kill -STOP $watcher
done
read_meanwhile=$(bytes_read)
kill -CONT $watcher
test "$read_meanwhile" -lt $size

# Neither more looks nor a newer index make it read the file again.
wait_for grep -qs 'wrong contents' m/public/status.html
send_index huge 02 < list
wait_for has_two_wrong
test "$(bytes_read)" -lt $((size + 10000000))
test "$(awk '/^VmHWM/ { print $2 }' /proc/$watcher/status)" -lt 200000
test ! -e m/public/pool/huge.deb
