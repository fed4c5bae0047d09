#!/bin/sh
# Has real APT use a mirror that carries amd64, then gains arm64, and then drops amd64.
set -e
. "$(dirname "$0")/helpers.sh"
deadline=60

skip_without_apt

# package NAME ARCHITECTURE: adds one to the archive.
package() {
  mkdir -p source/DEBIAN archive/pool
  chmod 755 source/DEBIAN
  printf 'Package: %s\nVersion: 1\nArchitecture: %s\nMaintainer: Ana <ana@example.org>\nDescription: a test\n' \
    "$1" "$2" > source/DEBIAN/control
  dpkg-deb --build source archive/pool > /dev/null
}

# send_release HOUR: sends an index that names every list in the archive.
send_release() (
  cd archive/dists/s
  {
    printf 'Suite: s\nDate: Mon, 01 Jan 2024 %s:00:00 UTC\nAcquire-By-Hash: yes\n' "$1"
    printf 'Architectures: amd64 arm64\nComponents: main\nSHA256:\n'
    for list in main/*/*; do echo " $(sha256sum < "$list" | cut -c -64) $(wc -c < "$list") $list"; done
  } > Release
  cp Release ../../../m/incoming/dists/s
)

# send ARCHITECTURE: copies its list and packages, as a tool that skips the others would.
send() (
  cd archive
  cp -R --parents "dists/s/main/binary-$1" pool/*_"$1".deb pool/*_all.deb ../m/incoming
)

# visit ARCHITECTURE: has a new visitor update, and download both packages.
visit() (
  home=$(mktemp -d "$PWD/visitor.XXXXXX")
  mkdir -p "$home/lists/partial" "$home/archives/partial" "$home/apt.conf.d" "$home/preferences.d"
  touch "$home/status"
  echo "deb [trusted=yes] copy:$PWD/m/public s main" > "$home/sources.list"
  cat > "$home/config" <<END
Dir "$home"; Dir::Etc "$home"; Dir::State "$home"; Dir::Cache "$home";
Dir::State::status "$home/status"; APT::Sandbox::User "$(id -un)"; APT::Update::Error-Mode "any";
APT::Architecture "$1"; APT::Architectures { "$1"; };
END
  cd "$home"
  export APT_CONFIG="$home/config"
  apt-get -qq update && apt-get -qq download ola doc &&
    cmp "ola_1_$1.deb" "../archive/pool/ola_1_$1.deb" && cmp doc_1_all.deb ../archive/pool/doc_1_all.deb
)

is_unserved() { ! visit "$1" 2> /dev/null; }

start() {
  "$PROGRAM" m --settle 100ms --grace 5s --architectures "$1" &
  watcher=$!
}

package ola amd64
package ola arm64
package doc all
for architecture in amd64 arm64; do
  mkdir -p archive/dists/s/main/binary-$architecture
  (cd archive; dpkg-scanpackages --arch $architecture pool 2> /dev/null) \
    > archive/dists/s/main/binary-$architecture/Packages
done

mkdir -p m/incoming
trap 'kill $watcher' EXIT
start amd64
send amd64
send_release 01
wait_for cmp -s archive/dists/s/Release m/public/dists/s/Release
visit amd64
is_unserved arm64

kill $watcher
wait $watcher || true
rm -r m/incoming/pool m/incoming/dists/s/main
start arm64
wait_for grep -q 'waiting to gain arm64' m/public/status.html
send arm64
wait_for grep -q 'carries amd64 and arm64' m/public/status.html
visit amd64
visit arm64

send_release 02
wait_for cmp -s archive/dists/s/Release m/public/dists/s/Release
test ! -e m/public/dists/s/main/binary-amd64/Packages
wait_for test ! -e m/public/pool/ola_1_amd64.deb
wait_for test ! -e m/public/dists/s/main/binary-amd64
is_unserved amd64
visit arm64
