# whole-mirror

This program keeps an APT mirror, such as a copy of Debian, usable while it's being updated. A copying tool such as rsync delivers files in any order, so a visitor can be given an index whose packages haven't arrived. whole-mirror watches the folder that the tool writes to, and only shows visitors a new index once every file that it lists is there. It keeps old files for visitors who are still using them, and writes a status page that explains each delay. It runs on Linux.

A *section* is a folder in dists/, such as dists/stable. Its *index* is its InRelease or Release file. The index names *lists*, such as Packages and Sources, and those name the *packages*. When an index is replaced or withdrawn it's *retired*, and its files stay for a *grace period*.

## Running it
From the top of this project, build the program and start it on a new folder:

    stet build
    mkdir -p tmp/mirror/incoming
    tmp/main tmp/mirror &

Send it an index that lists one package. Nothing is published yet, and the status page names the package as lacking:

    mkdir -p tmp/mirror/incoming/dists/stable tmp/mirror/incoming/pool
    (cd tmp/mirror/incoming/dists/stable
     printf 'Filename: pool/ola.deb\nSize: 4\n' > Packages
     printf 'Date: %s\nSHA256:\n %s 31 Packages\n' "$(date -uR)" "$(sha256sum < Packages | cut -c -64)" > Release)
    sleep 6
    grep ola.deb tmp/mirror/public/status.html

Now send the package. The section appears, with Packages, Release and by-hash in its folder, and the last line stops the watcher:

    echo ola > tmp/mirror/incoming/pool/ola.deb
    sleep 6
    ls tmp/mirror/public/dists/stable
    kill $!

It's safe to kill the watcher at any time. For a real mirror, build it with `stet release`. It runs `gzip`, `xz`, `zstd` or `bzip2` to read lists that come in those forms, so have those installed.

| In the mirror's folder | What it's for |
|-|-|
| incoming/ | Point the copying tool here. The watcher only reads it. |
| public/ | Point the web server here. The status page is public/status.html. Nothing else should write to this folder. |
| work/ | This has the watcher's records. Keep it with public/, on the same local disk. |

| Option | Default | What it sets |
|-|-|-|
| `--grace DURATION` | 48h | How long files stay once they're no longer listed. |
| `--settle DURATION` | 2s | How long a file has to be left alone to count as arrived. |
| `--memory MEGABYTES` | 4096 | How much memory one section may use. It has to be at least 1, and should be well below what the machine has. |
| `--architectures LIST` | every one | Which architectures to carry. See "A partial mirror". |
| `--extras LIST` | none | Which other files to publish. See "Extra files". |

Giving any option twice is a usage error, so put several names in one list, with commas between them.

## Looking after a mirror
- **Allow room for two copies.** Files are copied into public/, so that a tool that writes in place can't damage them. On Btrfs or XFS the copies can share their blocks.
- **To take over a mirror,** move its files into incoming/, and let public/ start empty.
- **To withdraw a section,** remove it from incoming/dists, and then move its folder out of public/dists. Its packages go after the grace period.
- **A signed section needs its InRelease.** A section counts as signed while it has an InRelease or a Release.gpg in incoming/, or its public index is an InRelease. No new Release is published for it then, and neither is Release.gpg. Signatures aren't checked, since visitors do that.

### A partial mirror
Have the copying tool skip the architectures that you have no room for, as with rsync's `--exclude 'binary-i386/' --exclude '*_i386.*deb'`. Name the rest, as in `--architectures amd64,arm64,source`. To change the choice, restart the watcher.

Keep copying the index, the translations and everything for `all`, which is always carried. The index is published as it came, so it still names the other architectures, but their lists and packages aren't waited for or published, even if they arrive. The status page says what each public index carries.

- **A mistaken choice holds an index up,** so that a typo can't empty the mirror. An index that has architectures other than `all` and `source` has to have one that you named. If you name any besides those two, it has to have one of those, so `amd46,source` holds it up and `source` doesn't.
- **Copy a new architecture before you choose it,** since new indexes wait for it. Each public index gains it in one step once its files have arrived, without needing a newer index.
- **A dropped architecture stays until the section's next index,** and its packages for the grace period after that. It can leave incoming/ at once. Don't remove it from public/ yourself.

### Extra files
Files that no index leads to, such as a README, a signing key or a trace file, are only published if you name each of them, as in `--extras README,archive-key.asc,project/trace/master`.

An extra is published at the same path once it has settled, whatever the sections are waiting for, so a trace file can be newer than the public indexes. It's replaced when it changes, and removed as soon as it leaves incoming/. Each restart copies it again. The status page names any that's absent or waiting, and says why.

- **To get rid of an extra,** remove it from incoming/ while it's still listed, wait for it to leave public/, and then drop it from the list. One that you've already dropped stays in public/ as it is. List it again and do the same, or remove it from public/ yourself, if no index names it.
- **If an index names an extra's path as a package,** the package comes first, and the file doesn't change until that index's grace period is over.

## Limits
- **An update can catch a visitor unless the index says `Acquire-By-Hash: yes`.** Old lists are kept under by-hash/, and APT only looks there if the index says so. Otherwise a visitor who has just read the old index may be given a new list, and fail with "Hash Sum mismatch".
- **Waiting indexes add up against `--memory`.** A section that's stopped by that limit publishes nothing. The status page then gives its public index as "none", though visitors are still served it.
- **A package at a new size holds up its section** while the public index has the old size. That lasts until the section is withdrawn, or a later index drops the name. The new size can be published once the old one's grace period is over.
- **A package that visitors may be using is neither read nor replaced.** While an index that's public or within its grace period needs it, only its size counts. So one that's rebuilt with the same name and size stays as it was, and so does one that's damaged.
- **A package with only a SHA-512 digest isn't checked,** apart from its size. Nor is one that has no digest.
- **A package that's removed from public/ only returns with the next index,** even after a restart. The section is called up to date meanwhile.
- **A damaged record of held files keeps the watcher from starting.** Those records are in work/SECTION/holds, and without one there's no telling which files may be removed.
- **A line of just a space in a list can get an index refused,** since it's taken for the end of a package's entry.
- **A link to a file in dists/ shows as a broken section** on the status page. The real sections are still published.
- **The umask decides who can read folders, indexes and the status page,** so choose one that lets the web server in. Packages, lists and extras are always readable by everyone.
- **An extra can be published in part.** That happens if a transfer leaves it cut short in incoming/. It also happens if its writer pauses for the settle time, unless the watcher is root or owns the file.

## Time and memory
These figures are from earlier runs on one machine. The packages were tiny unless a size is given, and had no digests unless that's said.

| Work | Time | Memory |
|-|-|-|
| A first import of 322,000 packages in nine architectures | 95 s | under 300 MB |
| The next index after that | 6 s | under 300 MB |
| Carrying one of nine architectures, with 36,000 packages each | 23 s | 35 MB |
| Gaining a second of those | 22 s | 63 MB |
| One package of 3 GB, with a digest | 6 s | 4 MB |
| Taking over 100,000 packages from a failed attempt, and reading them for their digests | 10 s | |
| Five waiting indexes that each lack 600,000 packages | | 1.5 GB |
| Publishing 22,000 tiny extras | 7 s | 110 MB |
| Publishing one extra of 6 GB | 7 s | 4 MB |

With digests, an import of 200,000 packages took 30% more time and 40% more memory.

While an index waits, each look goes over the packages that its section doesn't have yet. That takes about a second for each 100,000.

Another section's updates took one second throughout the first import, and one or two while the extras were being published.

## How it works
Each section has its own task, which inotify wakes. It keeps checked copies of an index's lists, and waits for the packages that they name to match their sizes and digests. Then it records those in a ledger that all sections share, copies in the new ones, checks and syncs the copies, and exchanges the section's whole folder in one step. Old lists stay under by-hash/, where APT looks for them. To gain an architecture, the public index is published again in the same way. Start reading at src/section.stet. Each extra has a task too, in src/extras.stet.

## What's proved
The numbers are those of the rules in NOTES.md, and each says which part of its rule is proved. The proofs take it that Linux does what it's asked, and that nothing else writes to public/ or work/.

The *ledger* is the watcher's record of which files each index needs, and until when. An index is *in use* from just before it's published until it's *retired*, which starts its grace period. The *exchange* is the step that swaps a section's public folder for the new one.

**All the rules rely on some jobs that are only tested:**
- Reading an index and its lists, to find their date, files, digests and architectures.
- Telling which architectures were chosen, and which a public index carries.
- Telling that a file has finished arriving, or has changed since.
- Syncing enough for a power cut, and picking up the saved records after a restart.
- Getting the work done at all: that a complete index is published, that old files go, and that an extra is published, replaced or removed.

**1. Every named file is present.**
- An index keeps track of every file that was found in it or its lists, apart from the architectures that it leaves out. It isn't published until each list that it carries has been gone through.
- Before its first package is copied in, all its packages and by-hash lists are in the ledger, and that has been saved.
- Just before each exchange, the watcher checks that the index and all those packages and lists are in place at their sizes. It's proved that this check skips none of them.
- Only tested: checking lists' digests, putting lists at the right paths, including their SHA-512 names, and refusing an index that names a file only by another digest.

**2. Files stay for the grace period.**
- Apart from an exchange, a file is only removed from public/ if the ledger has just let it go, under a lock that an index also takes to enter the ledger.
- The ledger lets a file go exactly when no index that needs it, in any section, is in use or within its grace period. Retiring an index frees no file sooner than a grace period later, and its saved record stays that long too.
- A public index's files never begin their grace period, for the architectures that it has just been found to carry.
- A failed publication only gives up its files early if the exchange wasn't begun, or was found not to have happened.
- An exchange keeps every by-hash list that was found in the old folder.
- Only tested: keeping time when the clock is set, that the watcher's other work doesn't disturb the saved ledger, keeping the usual name of a list that's no longer named, and putting a withdrawn section back.

**3. No section delays another.** The ledger only refuses an index if one that's in use or within its grace period needs one of its files at another size. The rest is only tested, including the limit on a section's memory. NOTES.md has the cases in which the rule is bent.

**4. A section never goes back.** An index is never published if it's older than the public one, or than any that the section's task has seen in public/ before. A section that isn't public only appears if it has just been seen in incoming/. Only tested: remembering a withdrawn index's date across a restart, and choosing between two with one date.

**5. Nothing that arrives changes a file that's in use, or outside the mirror.**
- No path that's taken from an index or from `--extras` has an empty, `.` or `..` step. A package or an extra is never in dists/ or at the status page, and a list never has the name of the index or of a by-hash list.
- Apart from removals and exchanges, only three things change a file outside work/: writing the status page, replacing an extra, and moving a package in. A package only takes a name that the ledger has accepted, and that has just been seen to have no file of that size.
- Checked at run time: Stet refuses a link that leads out of its folder, and any path outside the limits in package.stet. The four unpacking programs are trusted.

**6. The status page explains every delay.** When the watcher finishes checking a waiting index, each known package counts as lacking unless it was just found, or the section's public index has it. The rest is only tested, including that each waiting index gets checked, that what's called lacking really is, and the reasons given.

**7. A package only enters public/ with its SHA-256.** An index never drops or changes a digest that was found in its lists. A package that has one is only moved into public/ after its copy has been read and found to match, so this rule is checked on every copy. A file that's already there is only taken for it if that has been found to match too, or the ledger says that an index that visitors may have seen needs it. An attempt by an index that has no files kept yet doesn't make the ledger say so. Only tested: working out a file's digest, telling the ledger when an index has been seen, that an index waits for the good file and that this replaces a failed attempt's, that an extra's copy gives way to a package unless it matches, and that an unchanged file isn't read again.

**8. A failed attempt keeps no other section waiting.** If a publication fails before its exchange, or the exchange is found not to have happened, the ledger goes back to the sizes that it kept for that index before, for just as long. Only tested: telling that the exchange didn't happen, an attempt that's stopped by a panic or the limit on memory, saving the outcome for a restart, and clearing the attempt's packages out of another index's way.

**9. An architecture is whole or absent.**
- Its files are covered by rule 1, and its lists all appear in one exchange. A list that the index names and leaves out never appears under its usual name.
- An index isn't published under a mistaken choice. If the index and the choice each have architectures other than all and source, the choice is mistaken exactly when they share none of those.
- Only tested: that a dropped architecture's other lists, such as patches, lose their usual names.

**10. An index never loses an architecture.** When a public index gains architectures, it asks for exactly those that it was found to carry and those that are chosen. That never brings back a section that's found to have left public/. Only tested: that nothing else publishes a public index again.

**11. Visitors only see a whole version of an extra.** An extra is only published by moving a finished, synced copy to its name, once the ledger has said that no index needs that name. The original is checked for changes after every copy. This doesn't show that the original was whole: one that a transfer left cut short in incoming/ is published as it is. So is one whose writer pauses for the settle time, unless the watcher is root or owns the file. Only tested: that no index takes the name between the ledger's answer and the move.

**12. An extra delays nothing else.** This is only tested.

**13. A signed section gets no new unsigned index.** Just before each exchange for a new Release, the watcher checks that incoming/ has no InRelease or Release.gpg for the section, and that public/ has no InRelease. It's proved that no such exchange skips this check. A signature that arrives in the instant between the two is too late.

**14. A failing index keeps no other waiting.** This is only tested, and NOTES.md says where it stops. It's proved that public/ is read again after a failed publication, so that the next one keeps rule 4.

**15. No file that had arrived is called absent.** This is only tested.

## What's tested
- src/deliveries.tests draws deliveries with several lists, each kind of compression, Sources, patches, signed indexes, SHA-512 digests, rebuilt and damaged packages, withdrawals, changing choices of architectures, kills and power cuts. After each step, an observer that shares no code with the watcher checks that public/ has exactly the right files, that no complete index is still waiting, and that the status page gives each lacking file and its reason.
- It and src/rules.tests cut into publications and sweeps with kills and power cuts, and the second with failing disks too.
- src/partial.tests has the cases of a partial mirror, and cuts into a gain with kills, power cuts and failing disks, and into a drop with kills and power cuts.
- src/contents.tests draws what lists say of a package's digest, and src/attempts.tests makes publications fail in several ways while another section wants their names.
- src/signatures.tests draws the order of a section's indexes and signatures. src/setbacks.tests makes newer indexes fail in nine ways beside an older one and a gain. src/leftovers.tests draws indexes that disagree with failed attempts on a package's contents, and tries them at once and with crashes.
- src/section.tests and src/report.tests fail each call of the disk in turn, and check that no older index follows a newer one, and that no file that has arrived is called absent.
- src/extras.tests has the cases of extras, compares drawn changes and restarts with a plain model, has indexes name an extra's path, and cuts into updates with kills, power cuts and failing disks.
- The scripts in test/ use real files, the real unpacking programs, real APT on full and partial mirrors, a section of 40,000 packages, 1,000 extras and a damaged package of 4 GB.

Signatures aren't checked, since visitors do that, and neither are files that something else damages in public/.
