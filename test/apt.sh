#!/bin/sh
# Has real APT use the mirror, including a visitor who read an index just before it was replaced.
set -e
. "$(dirname "$0")/helpers.sh"
deadline=60

skip_without_apt

# APT asks for a list by the strongest digest in its index, so this runs with and without SHA-512.
if test $# = 0; then
  script=$(realpath "$0")
  mkdir weaker stronger
  (cd weaker; sh "$script" 256)
  (cd stronger; sh "$script" 256 512)
  exit
fi
digest_sizes=$*

# build VERSION: makes an archive in vVERSION/ that has that version of one package.
build() (
  lists=dists/stable/main/binary-all
  mkdir -p source/DEBIAN "v$1/pool/main" "v$1/$lists"
  chmod 755 source/DEBIAN
  printf 'Package: ola\nVersion: %s\nArchitecture: all\nMaintainer: Ana <ana@example.org>\nDescription: a greeting\n' \
    "$1" > source/DEBIAN/control
  dpkg-deb --build source "v$1/pool/main" > /dev/null
  cd "v$1"
  dpkg-scanpackages pool > $lists/Packages 2> /dev/null
  gzip -k $lists/Packages
  cd dists/stable
  {
    printf 'Suite: stable\nDate: Mon, 01 Jan 2024 0%s:00:00 UTC\nAcquire-By-Hash: yes\n' "$1"
    printf 'Architectures: all\nComponents: main\n'
    for bits in $digest_sizes; do
      echo "SHA$bits:"

      # apt-ftparchive names the Release itself, if that's being written in the folder it reads.
      test "$1" = 1 || echo " $(echo Release | "sha${bits}sum" | cut -d ' ' -f 1) 8 Release"
      for list in main/binary-all/*; do
        echo " $("sha${bits}sum" < "$list" | cut -d ' ' -f 1) $(wc -c < "$list") $list"
      done
    done
  } > Release
  rm main/binary-all/Packages
)

# visit NAME FOLDER ARGUMENT...: runs APT as a visitor of that name, on the mirror in FOLDER.
visit() (
  home=$PWD/$1
  mkdir -p "$home/lists/partial" "$home/archives/partial"
  touch "$home/status"
  echo "deb [trusted=yes arch=all] copy:$PWD/$2 stable main" > "$home/sources.list"
  cat > "$home/config" <<END
Dir "$home"; Dir::Etc "$home"; Dir::State "$home"; Dir::Cache "$home";
Dir::State::status "$home/status"; APT::Sandbox::User "$(id -un)"; APT::Update::Error-Mode "any";
END
  shift 2
  cd "$home"
  APT_CONFIG=$home/config apt-get -qq "$@" 2> errors || { cat errors; exit 1; }
)

build 1
build 2
mkdir -p m/incoming
"$PROGRAM" m --settle 100ms --grace 15s &
watcher=$!
trap 'kill $watcher' EXIT

cp -R v1/. m/incoming
wait_for cmp -s v1/dists/stable/Release m/public/dists/stable/Release

# The next index comes before its package, and the copying tool has deleted the old package.
cp -R v2/dists m/incoming
rm m/incoming/pool/main/ola_1_all.deb
wait_for grep -qs ola_2_all.deb m/public/status.html
visit ana m/public update

cp -R v2/pool m/incoming
wait_for cmp -s v2/dists/stable/Release m/public/dists/stable/Release

# Bia's first request was answered before the change, and the rest after it.
cp -R m/public torn
cp v1/dists/stable/Release torn/dists/stable
visit ana m/public download ola
visit bia torn update
visit bia torn download ola
visit caio m/public update
visit caio m/public download ola
cmp v1/pool/main/ola_1_all.deb ana/ola_1_all.deb
cmp v1/pool/main/ola_1_all.deb bia/ola_1_all.deb
cmp v2/pool/main/ola_2_all.deb caio/ola_2_all.deb

wait_for test ! -e m/public/pool/main/ola_1_all.deb
test -e m/public/pool/main/ola_2_all.deb
