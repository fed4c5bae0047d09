# Notes

## Rules that must always hold
1. Every file named by a public index is present at its stated size, even after a crash or a power cut, except the lists of architectures that it leaves out, and the files that only those name.
2. A file is removed only after every index that carried it has been retired for the grace period.
3. One stalled section never delays another. This has three limits:
   - An index waits while another section needs one of its names at another size, or as a folder in place of a file, or the reverse.
   - An index waits while another section is being published with other contents for one of its packages, until that attempt ends. The file can't be replaced meanwhile, and taking it would publish the wrong package if the attempt failed.
   - Sections have no disk quota, so one that fills the disk delays all the others.
4. A section never goes back to an older index, even by being withdrawn.
5. Nothing that arrives, however it's named or written, changes a file that visitors are using or any file outside the mirror. An extra is replaced or removed by name, so a visitor who has opened it still reads the old version.
6. The status page explains every delay.
7. A package only enters public/ with the SHA-256 that its index gives it, if any.
8. An index that's known never to have been public keeps no other section waiting once its attempt has failed.
9. An architecture is whole or absent, even after a crash or a power cut. Visitors find all of a public index's lists and packages for it, or none of those lists under their usual names.
10. An index never loses an architecture while it's public.
11. Visitors only ever see a whole version of an extra, even after a crash or a power cut.
12. An extra that's absent or can't be published delays no section and no other extra.
13. A section that's signed is never given a new unsigned index, whatever order its files arrive in.
14. An index whose publication fails never keeps another complete index of its section waiting for more than a minute or so. The others and the gain get their turns after each try, newest first. This has three limits:
    - A section tries one index at a time, so a try that takes minutes to fail costs the others those minutes.
    - The packages that a failed attempt has placed stay for its retries, so if they fill the disk, the others fail too.
    - A section that needs more than `--memory` is stopped as a whole.
15. The status page never calls a file absent that had arrived when it was last looked for.

## Other rules

### Indexes
- Indexes are ordered by their Date fields. Of two with one date, the later arrival wins. One that's dated in the future waits until then.
- An unfinished index is skipped when a newer one is published, or a day after a newer one arrived, unless it's the one in incoming/. Until then it's published if it's complete first.
- An index is refused if it's over 10 MB, lacks a Date in UTC or a SHA256 field, gives one file two sizes or two SHA-256 digests, gives a malformed one, names a file only by another digest, or names a path that leaves the mirror. A package's path can't begin with dists/, status.html or a hidden name, and a list's can't begin with InRelease or Release, or go through by-hash/.
- A row whose whole name is Release, InRelease or Release.gpg is ignored, in any digest field. An index with no other rows is refused.
- An index in a deeper folder, such as dists/buster/updates, isn't published. A deeper Release or InRelease counts as an index if it has a digest field, and the status page only mentions one while the section has neither of its own.
- A Release that was already waiting when its section came to be signed goes on waiting, as if it were unfinished. One that's already public stays until it's replaced, and can still gain architectures.
- An unsigned Release has no end mark, so one that's left cut off after a whole line is taken as it is until the rest comes, unless an earlier field names a file that was cut from its SHA256 field.

### Lists and packages
- An index leads to the files in its SHA256 field, and those that its Packages, Sources and patch lists name. It doesn't lead to installer images, for example.
- A file has arrived when it has its stated size, hasn't changed for the settle time, and isn't open for writing. Linux only tells the last to root and to the file's owner.
- Links in incoming/ are followed if they stay inside it, and are published as ordinary files and folders. So dists/stable is a section of its own.
- A package's SHA-256 is the one that any list of its index gives it (SHA256 in Packages, Checksums-Sha256 in Sources, in either case). While a package doesn't match, the status page names it as having the wrong contents. A section reads it once, and again only if it changes or the watcher restarts.
- An index that gives a name another size waits until that name belongs to no index that's public, being published or within its grace period, and the status page names the section that has it. An index also waits like this if it needs a folder where public/ has a file, or the reverse, and then the page gives the path.
- A list is read in each of its plain, gzip, xz, zstd and bzip2 forms, and the index waits for the files that any of them names. Other forms, such as lz4, are published unread, and an index that has a list in no readable form is refused.
- A list that an index names both plain and compressed is unpacked if only the compressed one arrives, at whatever size the index states, even if APT never asks for it. If that gives other contents, the index waits for the plain one.
- A list's usual name changes with the index. Its old contents stay for the grace period under by-hash/SHA256, and under by-hash/SHA512 too if the index has that field. A list that's no longer named keeps its usual name too, unless its architecture is dropped, until the section's first publication after that.
- A list's SHA-512 digest isn't checked. An index that gives an earlier list's to one of another size isn't published while that list is kept.

### Architectures
- An architecture's name is lower-case letters, digits and hyphens. Anything else in `--architectures` is a usage error.
- A list's architecture comes from the last step of its name that, cut at its first dot, is `source`, or is `binary-`, `installer-`, `Contents-udeb-`, `Contents-`, `Components-`, `CID-Index-` or `Commands-` followed by a name. The longest prefix counts. A list with no such step is always carried, and so is whatever a carried list names.
- What's left out isn't read or counted on the status page, and keeps no size from another section. So it needn't come in a readable form. The index's own rows are all judged, left out or not.
- An index that isn't public goes by the choice that the watcher was last started with, even if it was already waiting, or was public before it was withdrawn.
- A public index gains all the added architectures together. It waits for them until a newer index is published, however long that takes, and meanwhile isn't up to date. In telling whether the choice is mistaken, those that it already carries count as chosen.
- When a dropped architecture goes, all its lists lose their usual names at once, whether or not the new index names them. Their by-hash names stay for the grace period.

### Withdrawals and restarts
- A section that disappears from incoming/ stays public until it's withdrawn, and then its waiting indexes are dropped. One that's withdrawn while it's still in incoming/ is published again. It's forgotten once it has left both folders and its last grace period is over, and may then begin again at any date.
- The folder that was last withdrawn can be moved back during its grace period, whether or not the watcher is running.
- A crash can lengthen a grace period, and setting the clock while the watcher runs doesn't change one. A restart goes by the clock, and applies its `--grace` to earlier retirements too.
- The watcher refuses to start if another copy is running, or if public/ has an index that it didn't publish.
- If a section's record of waiting indexes is damaged, the log says so, and those in it are skipped, apart from the one in incoming/.

### Failures
- Work that fails is tried again after 30 seconds, and its section isn't looked at meanwhile. That includes a section that's stopped by `--memory`, which is a loose limit and leaves out the ledger, and an index that needs a folder or a file where another section's attempt still has the other. Without inotify, 30 seconds is also how often incoming/ is looked at.
- An attempt, or a gain, that's known to have failed before visitors could see it keeps no size, whatever made it fail. The packages that it placed stay for its retries, for up to a grace period after the last. They give way to any index or extra that needs their names at another size or as folders, or their folders' names for files. One counts as present for an index that gives it no SHA-256, or one that it's read and found to match. Otherwise that index waits for the good file in incoming/, which then takes its place.
- If a crash leaves it in doubt whether an index was seen, it counts as retired, and keeps its files and sizes for a grace period. Failed retries don't lengthen that, or the grace period of an index that was withdrawn.

### Extras
- In `--extras`, an empty path, or one that a package couldn't have, is a usage error, and repeats count once.
- An extra is replaced even if its size is the same. It counts as having left incoming/ when a folder, a special file or a link to nothing takes its place. Its public copy stays while the file is being written or can't be read, as behind a link that leaves incoming/.
- An extra is neither replaced nor removed while an index that has its path as a package is being published. An index that comes to name the path of an extra, even a dropped one, waits for that file in incoming/ like any new package. The extra's copy then gives way unless it matches the package's SHA-256.
- An extra waits if it needs a folder where public/ has a file, or the reverse, or if it's larger than the disk's free space. Up to 32 are copied at a time.

### The status page
- It counts every lacking file by its reason, and names the first 25 for each. A file that a failure kept from being looked for is called unchecked. While a section is shown as working, so is each file that the previous look didn't find.
- It gives the architectures that each public index leaves out, those that will go with the next index, and those of an index that a mistaken choice holds up.
- It names no extra that's up to date.
- It gives a failure's paths from the mirror's folder down, as public/pool/x/y, and the log has them in full.
