#!/bin/sh
# Imports a section of 40,000 packages, with a kill partway, while a small section is updated.
set -e
. "$(dirname "$0")/helpers.sh"
deadline=300

seq -f m/incoming/pool/%g 0 399 | xargs mkdir -p
seq 0 39999 | awk '{
  path = "pool/" int($1 / 100) "/" $1 ".deb"
  print $1 > ("m/incoming/" path); close("m/incoming/" path)
  printf "Filename: %s\nSize: %d\n\n", path, length($1) + 1
}' > list
send_index large 01 < list

"$PROGRAM" m --settle 100ms &
watcher=$!
trap 'kill $watcher' EXIT

wait_for test -e m/public/pool/0
send_index small 01 < /dev/null
wait_for test -e m/public/dists/small/Release

kill -KILL $watcher
wait $watcher || true
if test -e m/public/dists/large && ! diff -rq m/incoming/pool m/public/pool; then
  echo "the large section was public before its packages"
  exit 1
fi

"$PROGRAM" m --settle 100ms &
watcher=$!
wait_for test -e m/public/dists/large/Release
diff -r m/incoming/pool m/public/pool

# The small section didn't have to wait for the large one.
test m/public/dists/small/Release -ot m/public/dists/large/Release
