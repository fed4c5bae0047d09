# whole-mirror

A Linux watcher for APT mirrors, such as Debian's. A copying tool delivers indexes and packages in any order. The watcher shows visitors a section's new index only after every file that it lists has arrived, and keeps old files for visitors who are still using them.

## Running it
Build it with `stet build`, which writes tmp/main, or with `stet release` for one to install. Then:

    mkdir -p mirror/incoming
    tmp/main mirror --grace 48h --settle 2s &

| In the mirror's folder | What it's for |
|-|-|
| incoming/ | Point rsync or any other copying tool here. The watcher only reads it |
| public/ | Point the web server here. public/status.html explains each delay |
| work/ | The watcher's records. Keep it with public/, on the same local disk |

`--grace` is how long files stay once they're no longer listed, and `--settle` is how long a file has to be left alone to count as arrived. The values above are the defaults. It's safe to kill the watcher at any time. It runs `gzip`, `xz`, `zstd` or `bzip2` to read lists that come in those forms.

To see it work, send an index that lists one package, and then the package:

    mkdir -p mirror/incoming/dists/stable mirror/incoming/pool
    (cd mirror/incoming/dists/stable
     printf 'Filename: pool/ola.deb\nSize: 4\n' > Packages
     printf 'Date: %s\nSHA256:\n %s 31 Packages\n' "$(date -uR)" "$(sha256sum < Packages | cut -c -64)" > Release)
    sleep 6; grep ola.deb mirror/public/status.html    # It's still lacking.
    echo ola > mirror/incoming/pool/ola.deb
    sleep 6; ls mirror/public/dists/stable             # Packages, Release and by-hash

- **To take over a mirror,** move its files into incoming/. public/ starts empty, and nothing else should write to it.
- **To withdraw a section,** remove it from incoming/dists, and then move its folder out of public/dists. Its packages go after the grace period.
- **Allow for two copies.** Files are copied into public/, so that a tool that writes in place can't damage them. On Btrfs or XFS the copies can share their blocks.

A first import of 322,000 tiny packages in nine architectures took 95 seconds, and its next index took 6, in under 300 MB of memory. Another section's updates took one second throughout.

## How it works
Each section has its own task, which inotify wakes. It keeps checked copies of an index's lists, and waits for the packages that they name. Then it records those in a ledger that all sections share, copies in the new ones, syncs them, and exchanges the section's whole folder in one step. Old lists stay under by-hash/, where APT looks for them. Start reading at src/section.stet.

## What's proved
- The ledger lets a file go exactly when no index that it holds the file for, in any section, is in use or within its grace period. Nothing that's done to the ledger frees a file sooner than a grace period after an index that has it is retired.
- The ledger accepts an index exactly when no such index needs one of its files to have another size.
- The code that removes old files only removes one that the ledger has just let go.
- An index is only exposed after its entry in the ledger was accepted and saved, and a last look at its files has passed. So "every file is there at its size" is checked at each publication.

## What's only tested
Everything else: reading indexes and finding the files that they name, that last look itself, telling when a file has settled, telling the ledger the right indexes and times, reloading it, choosing the newest index, keeping sections from delaying each other, and the status page.

src/rules.tests plays a visitor through random deliveries, kills, power cuts and failing disks. The scripts in test/ use real files, real APT and a section of 40,000 packages. Signatures aren't checked, since visitors do that, and neither are files that something else damages in public/.
