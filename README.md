# whole-mirror

This program keeps an APT mirror, such as a copy of Debian, usable while it's being updated. A copying tool such as rsync delivers files in any order, so a visitor can be given an index whose packages haven't arrived. whole-mirror watches the folder that the tool writes to, and only shows visitors a new index once every file that it lists is there. It keeps old files for visitors who are still using them, and writes a status page that explains each delay. It runs on Linux.

A *section* is a folder in dists/, such as dists/stable. Its *index* is its InRelease or Release file. The index names *lists*, such as Packages and Sources, and those name the *packages*. When an index is replaced or withdrawn it's *retired*, and its files stay for a *grace period*.

## Running it
From the top of this project, build the program and start it on a new folder:

    stet build
    mkdir -p tmp/mirror/incoming
    tmp/main tmp/mirror &

Send it an index that lists one package. Nothing is published yet, and the status page names the package as lacking:

    mkdir -p tmp/mirror/incoming/dists/stable tmp/mirror/incoming/pool
    (cd tmp/mirror/incoming/dists/stable
     printf 'Filename: pool/ola.deb\nSize: 4\n' > Packages
     printf 'Date: %s\nSHA256:\n %s 31 Packages\n' "$(date -uR)" "$(sha256sum < Packages | cut -c -64)" > Release)
    sleep 6
    grep ola.deb tmp/mirror/public/status.html

Now send the package. The section appears, with Packages, Release and by-hash in its folder, and the last line stops the watcher:

    echo ola > tmp/mirror/incoming/pool/ola.deb
    sleep 6
    ls tmp/mirror/public/dists/stable
    kill $!

It's safe to kill the watcher at any time. For a real mirror, build it with `stet release`. It runs `gzip`, `xz`, `zstd` or `bzip2` to read lists that come in those forms, so have those installed.

| In the mirror's folder | What it's for |
|-|-|
| incoming/ | Point the copying tool here. The watcher only reads it. |
| public/ | Point the web server here. The status page is public/status.html. Nothing else should write to this folder. |
| work/ | This has the watcher's records. Keep it with public/, on the same local disk. |

| Option | Default | What it sets |
|-|-|-|
| `--grace DURATION` | 48h | How long files stay once they're no longer listed. |
| `--settle DURATION` | 2s | How long a file has to be left alone to count as arrived. |
| `--memory MEGABYTES` | 4096 | How much memory one section may use. It has to be at least 1, and should be well below what the machine has. |
| `--architectures LIST` | every one | Which architectures to carry. See "A partial mirror". |
| `--extras LIST` | none | Which other files to publish. See "Extra files". |

Giving any option twice is a usage error, so put several names in one list, with commas between them.

## Looking after a mirror
- **Allow room for two copies.** Files are copied into public/, so that a tool that writes in place can't damage them. On Btrfs or XFS the copies can share their blocks.
- **To take over a mirror,** move its files into incoming/, and let public/ start empty.
- **To withdraw a section,** remove it from incoming/dists, and then move its folder out of public/dists. Its packages go after the grace period.
- **A signed section needs its InRelease.** A section counts as signed while it has an InRelease or a Release.gpg in incoming/, or its public index is an InRelease. No new Release is published for it then, and neither is Release.gpg. Signatures aren't checked, since visitors do that.

### A partial mirror
Have the copying tool skip the architectures that you have no room for, as with rsync's `--exclude 'binary-i386/' --exclude '*_i386.*deb'`. Name the rest, as in `--architectures amd64,arm64,source`. To change the choice, restart the watcher.

Keep copying the index, the translations and everything for `all`, which is always carried. The index is published as it came, so it still names the other architectures, but their lists and packages aren't waited for or published, even if they arrive. The status page says what each public index carries.

- **A mistaken choice holds an index up,** so that a typo can't empty the mirror. An index that has architectures other than `all` and `source` has to have one that you named. If you name any besides those two, it has to have one of those, so `amd46,source` holds it up and `source` doesn't.
- **Copy a new architecture before you choose it,** since new indexes wait for it. Each public index gains it in one step once its files have arrived, without needing a newer index.
- **A dropped architecture stays until the section's next index,** and its packages for the grace period after that. It can leave incoming/ at once. Don't remove it from public/ yourself.

### Extra files
Files that no index leads to, such as a README, a signing key or a trace file, are only published if you name each of them, as in `--extras README,archive-key.asc,project/trace/master`.

An extra is published at the same path once it has settled, whatever the sections are waiting for, so a trace file can be newer than the public indexes. It's replaced when it changes, and removed as soon as it leaves incoming/. Each restart copies it again. The status page names any that's absent or waiting, and says why.

- **To get rid of an extra,** remove it from incoming/ while it's still listed, wait for it to leave public/, and then drop it from the list. One that you've already dropped stays in public/ as it is. List it again and do the same, or remove it from public/ yourself, if no index names it.
- **If an index names an extra's path as a package,** the package comes first, and the file doesn't change until that index's grace period is over.

## Limits
- **An update can catch a visitor unless the index says `Acquire-By-Hash: yes`.** Old lists are kept under by-hash/, and APT only looks there if the index says so. Otherwise a visitor who has just read the old index may be given a new list, and fail with "Hash Sum mismatch".
- **Waiting indexes add up against `--memory`.** A section that's stopped by that limit publishes nothing. The status page then gives its public index as "none", though visitors are still served it.
- **A package at a new size holds up its section** while the public index has the old size. That lasts until the section is withdrawn, or a later index drops the name. The new size can be published once the old one's grace period is over.
- **A package that visitors may be using is neither read nor replaced.** While an index that's public or within its grace period needs it, only its size counts. So one that's rebuilt with the same name and size stays as it was, and so does one that's damaged.
- **A package with only a SHA-512 digest isn't checked,** apart from its size. Nor is one that has no digest.
- **A package that's removed from public/ only returns with the next index,** even after a restart. The section is called up to date meanwhile.
- **A damaged record of held files keeps the watcher from starting.** Those records are in work/SECTION/holds, and without one there's no telling which files may be removed.
- **A line of just a space in a list can get an index refused,** since it's taken for the end of a package's entry.
- **A link to a file in dists/ shows as a broken section** on the status page. The real sections are still published.
- **The umask decides who can read folders, indexes and the status page,** so choose one that lets the web server in. Packages, lists and extras are always readable by everyone.
- **An extra can be published in part.** That happens if a transfer leaves it cut short in incoming/. It also happens if its writer pauses for the settle time, unless the watcher is root or owns the file.

## Time and memory
These figures are from earlier runs on one machine. The packages were tiny unless a size is given, and had no digests unless that's said.

| Work | Time | Memory |
|-|-|-|
| A first import of 322,000 packages in nine architectures | 95 s | under 300 MB |
| The next index after that | 6 s | under 300 MB |
| Carrying one of nine architectures, with 36,000 packages each | 23 s | 35 MB |
| Gaining a second of those | 22 s | 63 MB |
| One package of 3 GB, with a digest | 6 s | 4 MB |
| Taking over 100,000 packages from a failed attempt, and reading them for their digests | 10 s | |
| Five waiting indexes that each lack 600,000 packages | | 1.5 GB |
| Publishing 22,000 tiny extras | 7 s | 110 MB |
| Publishing one extra of 6 GB | 7 s | 4 MB |

With digests, an import of 200,000 packages took 30% more time and 40% more memory.

While an index waits, each look goes over the packages that its section doesn't have yet. That takes about a second for each 100,000.

Another section's updates took one second throughout the first import, and one or two while the extras were being published.

## How it works
Each section has its own task, which wakes when incoming/ changes. It keeps checked copies of an index's lists, and waits for the packages that they name to match their sizes and digests. Then it makes an *attempt* to publish the index. It enters the index's files in a *ledger* that all sections share, which says who needs each file and until when. It copies the new packages into public/, builds the section's next folder, and swaps that for the public one in a single step. To gain an architecture, the public index is published again in the same way. Each extra has a task too.

Start reading at src/section.stet. An attempt is in src/publishing.stet, the ledger in src/ledger.stet, and the extras in src/extras.stet.

## What's proved and what's only tested
Stet's prover checks the program's claims for every input, with `stet prove --thorough`. The proofs take it that Linux does what it's asked, and that nothing else writes to public/ or work/. The numbers below are those of the rules in NOTES.md, and most of those are only proved in part.

**Every rule relies on some jobs that are only tested:**
- Reading an index and its lists, to find their date, files, digests and architectures.
- Telling which architectures were chosen, and which ones a public index carries.
- Telling that a file has finished arriving, or has changed since.
- Writing enough to the disk to survive a power cut, and picking up again after a restart.
- Getting the work done at all, so that a complete index is published, old files go, and extras are kept up to date.

**1. Every file that a public index names is there.** It's proved that no file that was found in an index or its lists is forgotten, unless its architecture is left out. Just before an index is published, the watcher checks that all those packages and lists are in place at their sizes, and it's proved that this check skips none. Checking a list's digest, giving it its SHA-512 name, and refusing an index that names a file without a SHA-256 row are only tested.

**2. Old files stay for the grace period.** It's proved that a package is only removed once the ledger says that no index of any section needs it, and that the ledger says so no sooner than a grace period after the last of them was retired. It's also proved that the grace period never begins for the files of an index that has just been found in public/, that a failed attempt only gives up its files early if it's known not to have been published, and that an update keeps the old lists that it finds under by-hash/. Keeping time when the clock is set, keeping the saved ledger intact, keeping the usual name of a list that's no longer named, and putting a withdrawn section back are only tested.

**3. One section doesn't delay another.** It's proved that the ledger only refuses an index if one of its files is still needed at another size. The rest is only tested, including the limit on memory.

**4. A section never goes back.** It's proved that an index is never published if it's older than the public one, or than any that the section's task has found in public/ before. It's also proved that a section that isn't public only appears if it has just been found in incoming/. Remembering a withdrawn index's date across a restart, and choosing between two indexes with one date, are only tested.

**5. Nothing that arrives harms a file that's in use, or one outside the mirror.** It's proved that no path from an index or from `--extras` climbs out of its folder. A package or an extra can't take the place of a section or the status page, and a list can't take the place of its index or of an old list. It's also proved that a package is only moved in under a name that the ledger has accepted, and that has just been found to have no file of that size. Links that lead out of their folder are refused as the program runs, and so is any path outside the limits in package.stet. The four unpacking programs are trusted.

**6. The status page explains every delay.** It's proved that once a waiting index has been checked, each of its known packages counts as lacking unless it was just found, or the section's public index has it. That every index gets checked, that what's called lacking really is, and the words on the page are only tested.

**7. A package only enters public/ with its SHA-256.** This is checked on every copy, and it's proved that no copy skips the check, and that a digest that was found in a list is never lost. It's also proved that a file that's already in public/ is only used for such a package if it was found to match, or the ledger says that visitors may be using it. Working out a digest, telling the ledger what visitors have seen, replacing a failed attempt's file or an extra's copy with the right one, and not reading an unchanged file again are only tested.

**8. A failed attempt keeps no other section waiting.** It's proved that after an attempt that's known to have failed, the ledger keeps just the sizes that it kept for that index before, for just as long. Knowing that the final swap didn't happen, an attempt that's stopped by a bug or by `--memory`, remembering the failure across a restart, and clearing its packages out of another index's way are only tested.

**9. An architecture is whole or absent.** Rule 1 covers the files of those that are carried. It's proved that their lists all appear in one step, that a list that the index names and leaves out never has its usual name, and that no index is published under a mistaken choice. That a dropped architecture's other lists, such as patches, lose their usual names is only tested.

**10. A public index never loses an architecture.** It's proved that a gain asks for just the architectures that the index was found to carry and those that are chosen, and never brings back a section that's found to have been withdrawn. That nothing else publishes a public index again is only tested.

**11. Visitors only see a whole version of an extra.** It's proved that an extra is only published by moving a finished copy to its name, once that copy is on the disk and the ledger has said that no index needs the name. The original is checked for changes after every copy, though that can't show that it was whole (see "Limits"). That no index takes the name between the ledger's answer and the move is only tested.

**12. An extra delays nothing else.** This is only tested.

**13. A signed section gets no new unsigned index.** Just before a new Release is published, the watcher checks that its section isn't signed, and it's proved that this check is never skipped. A signature that arrives in the instant after the check is too late.

**14. A failing index keeps no other waiting.** This is only tested. It's proved that public/ is read again after a failed attempt, so that the next one keeps rule 4.

**15. No file that had arrived is called absent.** This is only tested.

### The tests
Run them with `stet test --thorough --scripts`. Most run the whole program on a simulated machine, through the helpers in src/harness.tests.

- src/deliveries.tests makes up deliveries with every kind of list, damaged and rebuilt packages, withdrawals, changes of architecture, kills and power cuts. After each step, an observer that shares no code with the watcher checks public/ and the status page.
- src/rules.tests, src/partial.tests and src/extras.tests interrupt publications, removals, gains and extras with kills, power cuts and failing disks. The last also compares extras with a plain model.
- src/attempts.tests, src/leftovers.tests and src/setbacks.tests make attempts fail in many ways, beside other sections and older indexes.
- src/contents.tests varies what lists say of a package's digest, and src/signatures.tests varies the order in which indexes and signatures arrive.
- src/section.tests and src/report.tests make each call of the disk fail in turn. They check that no older index follows a newer one, and that no file that has arrived is called absent.
- The scripts in test/ use real files, the real unpacking programs and real APT. They include a section of 40,000 packages, 1,000 extras and a damaged package of 4 GB.
