# Reviews

## 2027-01-08, after `--extras`
I found two bugs. Neither loses a file or exposes an incomplete index. All runs used the built program and real files, with `--settle 200ms`.

### Bugs
**1. A newer index that can't be published keeps a complete older one waiting, and a gain too.**

Input: with `--grace 2s`, deliver these to section s, a few seconds apart.
1. Index 1, which names just pool/x/a.deb, and that file. It's published.
2. Index 2, which names just pool/b.deb, without that file.
3. Index 3, which names just pool/x, and that file in place of the folder. It waits, as NOTES.md says, since public/pool/x is a folder.
4. pool/b.deb.

Right answer: index 2 is published. By NOTES.md, an index is only skipped when a newer one is published, or a day after one arrived. Index 1's files would then go, and make way for index 3. Index 2 is published if the clash is the other way around, with pool/x in index 1 and pool/x/a.deb in index 3.

What it did: index 1 was still public 95 seconds later, and after a restart. The page gave index 3's failure, but said of index 2 that pool/b.deb "is not here yet", and after the restart that its Packages list wasn't. The wait was the same with no clash of names, when I made the creation of one of index 3's folders fail with "disk is full".

For a gain: publish index 1 with `--architectures amd64`, though its i386 files have arrived too. Deliver an index like index 3, with the same i386 list, and restart with `amd64,i386`. NOTES.md has the public index gain i386 "once their files have arrived". It hadn't after 95 seconds, and the page called both its lists "not here yet", even the amd64 one that was public.

**2. After one failure, the page calls files that have arrived "not here yet".**

Input: index 1 is public with the file pool/x. Deliver index 2 with all its packages: pool/x/a.deb, pool/b.deb and pool/c.deb. Or, with no `xz` on the PATH, deliver a whole section that has Packages.xz and Translation-en.

Right answer: the page gives the one failure, and doesn't call the files absent. NOTES.md says that it counts every lacking file by its reason, and a volunteer who reads this will look for a fault in the copying tool.

What it did: it gave the failure, and a minute later still said "3 files are not here yet", naming all three packages. Without `xz`, it said so of both lists.

### For the owner to decide
I saw each of these. README.md or NOTES.md allows them, or is silent.
- **Half an extra can replace a whole one, with no warning.** That matters most for the signing key. If a transfer that writes in place is killed, the part that it left is published. So is a file that's still open but has paused for the settle time, if the watcher is neither root nor the file's owner, as when the copying tool has its own account. I tried that by giving the file another owner and running the watcher without CAP_LEASE. Should the watcher warn when it can't tell whether a file is open?
- **A package that no visitor has seen can displace the right one.** Section t's attempt placed pool/a.deb and failed. Section u then came with other contents of the same size, and their SHA-256. It was published with t's file and called up to date, though the file doesn't match its index. You've accepted this for a rebuilt package that's already public. Should a failed attempt's files be trusted too?
- **An extra in a folder isn't always readable by everyone.** Under umask 027, project/trace/master has mode 644, but its folders have 750. So do pool/ and dists/, and the indexes and the status page have 640.
- **Of a repeated option, only the last counts.** `--extras a --extras b` never publishes or mentions a. `--architectures amd64 --architectures source` leaves out every binary package, and isn't taken for a mistaken choice.
- **A section's next index waits for its sweep.** After an architecture of 100,000 packages was dropped, that took 150 seconds, on a disk where `rm -r` took 40. The page said why, and another section went on.
- **A list that's no longer named outlasts its packages.** If the archive drops i386, binary-i386/Packages keeps its name after the grace period, until the next publication, and names files that have gone.
- **An extra that an index names as a package doesn't change** until that index's grace period is over. The page says so. This is the open question in NOTES.md.

### Tried, with nothing wrong
- Extras and packages with odd names: spaces, accents, markup, 255 bytes and 300 folders deep. An empty extra, and bad options.
- Links as extras and as sections: absolute, chained, dead, looping, leading outside, and through a linked folder to a file that's open. incoming/ and public/ as links, and incoming/ replaced while in use.
- Five random runs of two minutes, with extras written in place, removed and swapped with folders, two sections that share packages, changing architectures and kills. A visitor read throughout, and never found a torn extra or a missing package. No old package was left behind. Three restarts that came straight after a kill ended with "another copy is using" work/, and the next start worked.
- Forty sections stuck in a sync, and one whose sync took 130 seconds. Another section still took one second.
- A section of 100,000 packages, with 1,024 open files allowed. Its next index took 4 seconds, even beside 1,500 retired indexes.

I didn't try a power cut or a disk that's really full.
