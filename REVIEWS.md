# Reviews

## 2027-01-08, after `--extras`
I found two bugs. Neither loses a file or exposes an incomplete index. All runs used the built program and real files, with `--settle 200ms`.

### Bugs
**1. A newer index that can't be published keeps a complete older one waiting, and a gain too.**

Input: with `--grace 2s`, deliver these to section s, a few seconds apart.
1. Index 1, which names just pool/x/a.deb, and that file. It's published.
2. Index 2, which names just pool/b.deb, without that file.
3. Index 3, which names just pool/x, and that file in place of the folder. It waits, as NOTES.md says, since public/pool/x is a folder.
4. pool/b.deb.

Right answer: index 2 is published. By NOTES.md, an index is only skipped when a newer one is published, or a day after one arrived. Index 1's files would then go, and make way for index 3. Index 2 is published if the clash is the other way around, with pool/x in index 1 and pool/x/a.deb in index 3.

What it did: index 1 was still public 95 seconds later, and after a restart. The page gave index 3's failure, but said of index 2 that pool/b.deb "is not here yet", and after the restart that its Packages list wasn't. The wait was the same with no clash of names, when I made the creation of one of index 3's folders fail with "disk is full".

For a gain: publish index 1 with `--architectures amd64`, though its i386 files have arrived too. Deliver an index like index 3, with the same i386 list, and restart with `amd64,i386`. NOTES.md has the public index gain i386 "once their files have arrived". It hadn't after 95 seconds, and the page called both its lists "not here yet", even the amd64 one that was public.

**2. After one failure, the page calls files that have arrived "not here yet".**

Input: index 1 is public with the file pool/x. Deliver index 2 with all its packages: pool/x/a.deb, pool/b.deb and pool/c.deb. Or, with no `xz` on the PATH, deliver a whole section that has Packages.xz and Translation-en.

Right answer: the page gives the one failure, and doesn't call the files absent. NOTES.md says that it counts every lacking file by its reason, and a volunteer who reads this will look for a fault in the copying tool.

What it did: it gave the failure, and a minute later still said "3 files are not here yet", naming all three packages. Without `xz`, it said so of both lists.

### For the owner to decide
I saw each of these. README.md or NOTES.md allows them, or is silent.
- **Half an extra can replace a whole one, with no warning.** That matters most for the signing key. If a transfer that writes in place is killed, the part that it left is published. So is a file that's still open but has paused for the settle time, if the watcher is neither root nor the file's owner, as when the copying tool has its own account. I tried that by giving the file another owner and running the watcher without CAP_LEASE. Should the watcher warn when it can't tell whether a file is open?
- **A package that no visitor has seen can displace the right one.** Section t's attempt placed pool/a.deb and failed. Section u then came with other contents of the same size, and their SHA-256. It was published with t's file and called up to date, though the file doesn't match its index. You've accepted this for a rebuilt package that's already public. Should a failed attempt's files be trusted too?
- **An extra in a folder isn't always readable by everyone.** Under umask 027, project/trace/master has mode 644, but its folders have 750. So do pool/ and dists/, and the indexes and the status page have 640.
- **Of a repeated option, only the last counts.** `--extras a --extras b` never publishes or mentions a. `--architectures amd64 --architectures source` leaves out every binary package, and isn't taken for a mistaken choice.
- **A section's next index waits for its sweep.** After an architecture of 100,000 packages was dropped, that took 150 seconds, on a disk where `rm -r` took 40. The page said why, and another section went on.
- **A list that's no longer named outlasts its packages.** If the archive drops i386, binary-i386/Packages keeps its name after the grace period, until the next publication, and names files that have gone.
- **An extra that an index names as a package doesn't change** until that index's grace period is over. The page says so. This is the open question in NOTES.md.

### Tried, with nothing wrong
- Extras and packages with odd names: spaces, accents, markup, 255 bytes and 300 folders deep. An empty extra, and bad options.
- Links as extras and as sections: absolute, chained, dead, looping, leading outside, and through a linked folder to a file that's open. incoming/ and public/ as links, and incoming/ replaced while in use.
- Five random runs of two minutes, with extras written in place, removed and swapped with folders, two sections that share packages, changing architectures and kills. A visitor read throughout, and never found a torn extra or a missing package. No old package was left behind. Three restarts that came straight after a kill ended with "another copy is using" work/, and the next start worked.
- Forty sections stuck in a sync, and one whose sync took 130 seconds. Another section still took one second.
- A section of 100,000 packages, with 1,024 open files allowed. Its next index took 4 seconds, even beside 1,500 retired indexes.

I didn't try a power cut or a disk that's really full.

## 2027-01-08, a second look at the same code
I looked where the review above didn't, and found four more bugs. Its two are still open. None of these loses a file or exposes an incomplete index. All runs used the built program and real files, with `--settle 200ms`.

### Bugs
**1. A signed section is published unsigned, if its Release arrives before its signature.**

Input: deliver these to a new section s, a few seconds apart.
1. A Release and its Packages list, which names pool/a.deb.
2. Release.gpg.
3. pool/a.deb.

Right answer: nothing is published. NOTES.md says that a section "signed by Release.gpg alone isn't published", and that one that has an InRelease or a Release.gpg, or whose public index is an InRelease, "is published with InRelease alone". SPEC.md lets files come in any order, and nothing is published if Release.gpg comes first.

What it did: it published Release without Release.gpg. Real APT, given the key, accepted incoming/ and refused public/ as "not signed". The page gave the public index's date, and also said that such a section "isn't published".

Two other orders break the same rule:
- In step 2, deliver a newer InRelease that lacks a package. The unsigned Release is published after step 3, though the section has an InRelease.
- In step 2, deliver an older InRelease that's complete, and is published. After step 3 the unsigned Release replaces it, so a section that was signed in public/ no longer is.

**2. A newer index that needs too much memory keeps a complete older one waiting.** This is like the first bug above, but the newer index needn't be complete.

Input: with `--memory 20`, publish index 1. Deliver index 2, which names just pool/b.deb, without that file. Deliver index 3, which names 200,000 packages, without them. Then deliver pool/b.deb.

Right answer: index 2 is published. It needs almost no memory, and by NOTES.md an index that hasn't been skipped is "published if it's complete first".

What it did: index 1 was still public 95 seconds later, and 35 seconds after a restart. The page mentioned neither waiting index.

**3. When a section runs out of memory, the page says that it has no public index.**

Input: the same, or just indexes 1 and 3.

Right answer: the "Public index" column gives index 1's date, since visitors are still being served it.

What it did: the column said "none", as it does for a section that's been withdrawn.

**4. A link to a file in dists/ is taken for a broken section.**

Input: incoming/README is a file, and incoming/dists/README is a link to ../README.

Right answer: it's passed over, as a plain file there is. By NOTES.md, links are followed, and a section is a folder.

What it did: the page listed a section README as "Needs attention", with "it isn't a folder. It will be tried again". The real section was published.

### For the owner to decide
I saw each of these. README.md or NOTES.md allows them, or is silent.
- **A Release that's cut off costs packages, with no warning.** An unsigned one that ended after a whole row replaced the public index, and was called up to date. The packages of the lists that it had lost were removed after the grace period.
- **Without `Acquire-By-Hash: yes` in the index, a visitor can be caught by an update.** Real APT, given the old index and then the new folder, failed with "Hash Sum mismatch". The old list is only kept under by-hash/, where it didn't look. README.md says that APT does look there.
- **A package with only a SHA-512 digest isn't checked.** A file of zeros of the right size was published, and stayed after the good one arrived.
- **One package at a new size stops its section's updates,** even after the grace period, while the public index has the old size. The page gives the reason, but not that withdrawing the section is the way out.
- **Waiting indexes add up against `--memory`.** With `--memory 20`, eleven indexes of 5,000 packages that all lacked one file stopped the section. The page then spoke only of memory, and no longer named the file. It recovered when that arrived.
- **Some things are left out of a section that's called up to date.** These are dists/s/updates, if s has an index of its own, and installer images, though their SHA256SUMS is published.
- **A line of just a space in a Description can get a whole index refused,** with "a package has no Filename". Real APT accepted that list.
- **A small list can take much of the disk.** One of 44 KB was unpacked to the 300 MB that its index stated.
- **A package that's removed from public/ isn't put back, even by a restart,** though incoming/ has it. The section is still called up to date.
- **One damaged record of held files stops every section,** since the watcher won't start. README.md doesn't say how to recover.
- **A folder that's withdrawn and moved back can keep a by-hash list for good,** if that list's grace period ended while it was away.

### Tried, with nothing wrong
- Names in Latin-1, in dists/, in a section and elsewhere. Lists with CRLF, Latin-1, a repeated paragraph, no last newline, or "Filename:" inside a description.
- Dates in the years 1, 1970 and 9999, a grace period of 2,700 years, and an extra whose folder became a file.
- One watcher feeding another from its public/. public/ as a link to incoming/, whose index it refuses. A folder in incoming/ that it can't read.
- A restart while a slow unpacker was still running, a record of waiting indexes that was cut short, and an extra that was opened for writing a million times.
- Each `--memory` from 1 to 12, with a section of 10,000 packages that needed 12. Another section took one second each time.
- 400 sections at once with 1,024 open files allowed took under 10 seconds, and a section with 16,800 patches took 8. Forty indexes in a row stayed within `--memory 20`. While twelve sections each unpacked 0.5 to 2 GB, another's updates took about a second.

I didn't try a power cut, a full disk, setting the clock, or the day's wait before an index is skipped.
