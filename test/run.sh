#!/bin/sh
# Tests the built program, $PROGRAM, with real files and processes. It runs in an empty folder.
set -e
. "$(dirname "$0")/helpers.sh"
deadline=20

row() { echo " $(sha256sum < "$1" | cut -c -64) $(wc -c < "$1") $1"; }

mkdir -p m/incoming
"$PROGRAM" m --settle 200ms &
watcher=$!
trap 'kill $watcher' EXIT

# As in Debian, the index names a list that only comes compressed, and a link gives it another name.
mkdir -p m/incoming/dists/trixie m/incoming/pool
ln -s trixie m/incoming/dists/stable
(
  cd m/incoming/dists/trixie
  printf 'Filename: pool/a.deb\nSize: 4\n' > Packages
  xz -k Packages
  printf 'Date: Mon, 01 Jan 2024 00:00:00 UTC\nSHA256:\n%s\n%s\n' "$(row Packages)" "$(row Packages.xz)" > Release
  rm Packages
)

# A package of the right size hasn't arrived while it's open for writing.
exec 3> m/incoming/pool/a.deb
printf 1234 >&3
sleep 3
test ! -e m/public/dists/trixie
exec 3>&-

wait_for test -e m/public/dists/trixie/Release
wait_for test -e m/public/dists/stable/Release
grep -q pool/a.deb m/public/dists/trixie/Packages

# Writing over it in place doesn't reach the visitors.
printf 12 > m/incoming/pool/a.deb
test "$(cat m/public/pool/a.deb)" = 1234

# The other kinds of compression, where the index doesn't name a plain list.
for tool in gzip zstd bzip2; do
  command -v $tool > /dev/null || continue
  mkdir m/incoming/dists/$tool
  (
    cd m/incoming/dists/$tool
    printf 'Filename: pool/%s.deb\nSize: 0\n' $tool > Packages
    $tool -q Packages
    printf 'Date: Mon, 01 Jan 2024 00:00:00 UTC\nSHA256:\n%s\n' "$(row Packages.*)" > Release
  )
  touch m/incoming/pool/$tool.deb
  wait_for test -e m/public/dists/$tool/Release
  test -e m/public/pool/$tool.deb
done

if "$PROGRAM" m; then echo "a second copy started"; exit 1; fi
