# Notes

## Open questions
- Should an index wait while another section is being published with other contents for one of its packages? The file can't be replaced then, and taking it would publish the wrong package if that attempt failed. So it waits for the attempt to end, as it does for another size, though that bends rule 3.
- How far does rule 14 reach? A failing index no longer takes another's turn, but it can still hold one up in two ways. A section tries one index at a time, so a try that takes minutes to fail costs the others those minutes. And the packages that it has placed stay for its retries, so if they fill the disk, the others fail too.

## Rules that must always hold
1. Every file named by a public index is present at its stated size, even after a crash or a power cut, except the lists of architectures that it leaves out, and the files that only those name.
2. A file is removed only after every index that carried it has been retired for the grace period.
3. One stalled section never delays another.
4. A section never goes back to an older index, even by being withdrawn.
5. Nothing that arrives, however it's named or written, changes a file that visitors are using or any file outside the mirror. An extra is replaced or removed by name, so a visitor who has opened it still reads the old version.
6. The status page explains every delay.
7. A package only enters public/ with the SHA-256 that its index gives it, if any.
8. An index that's known never to have been public keeps no other section waiting once its attempt has failed.
9. An architecture is whole or absent, even after a crash or a power cut. Visitors find all of a public index's lists and packages for it, or none of those lists under their usual names.
10. An index never loses an architecture while it's public.
11. Visitors only ever see a whole version of an extra, even after a crash or a power cut.
12. An extra that's absent or can't be published delays no section and no other extra.
13. A section that's signed is never given a new unsigned index, whatever order its files arrive in.
14. An index whose publication fails never keeps another complete index of its section waiting for more than a minute or so.
15. The status page never calls a file absent that had arrived when it was last looked for.

## Other rules
- The format is APT. A section is a folder in dists/, and its index is its InRelease or Release file, with the package lists that this names.
- An index that gives a name another size waits until that name belongs to no index that's public, being published or within its grace period. If that's its own section's public index, someone has to withdraw the section, or a later index has to drop the name. If it's another section's, this bends rule 3, and the status page names both. An index also waits like this if it needs a folder where public/ has a file, or the reverse, and then the page gives the path.
- Sections have no disk quota, so one that fills the disk delays all the others, even with the packages of a failed attempt. A plain list is unpacked at whatever size its index states, even one that APT never asks for.
- A section that's signed by Release.gpg alone isn't published. Nor is an index in a deeper folder, such as dists/buster/updates, or one with packages inside dists/. The status page gives the reason. It counts a deeper Release or InRelease as an index if it has a digest field, and only looks for one while the section has neither of its own.
- `--architectures` chooses by name, and a name is lower-case letters, digits and hyphens. Anything else is a usage error. `all` is always carried, and without the option so is every architecture.
- A list's architecture comes from the last step of its name that, cut at its first dot, is `source`, or is `binary-`, `installer-`, `Contents-udeb-`, `Contents-`, `Components-`, `CID-Index-` or `Commands-` followed by a name. The longest prefix counts. A list with no such step is always carried, and so is whatever a carried list names.
- What's left out isn't waited for, read, published or counted on the status page, and keeps no size from another section. So it needn't come in a readable form. The index's own rows are all judged, left out or not.
- An index isn't published if it has lists for an architecture other than all and source, but none for a name that was chosen. If the choice names any besides those two, the index has to have one of those, so `amd46,source` is a mistake and `source` isn't. It waits for another choice, and the status page gives its architectures. For a gain, those that the index already carries count as chosen.
- An index that isn't public goes by the choice that the watcher was last started with, even if it was already waiting, or was public before it was withdrawn.
- A public index gains all the added architectures in one step, once their files have arrived. It waits for them until a newer index is published, however long that takes, and meanwhile isn't up to date. A gain that fails, or is cut short by a crash, is treated as any other attempt is.
- A dropped architecture goes with the section's next index. All its lists then lose their usual names at once, whether or not the new index names them. Their by-hash names and their packages stay for the grace period.
- The status page gives the architectures that each public index carries, those that it leaves out, and those that will go with the next index.
- Indexes are ordered by their Date fields. Of two with one date, the later arrival wins. One that's dated in the future waits until then.
- An unfinished index is skipped when a newer one is published, or a day after a newer one arrived, unless it's the one in incoming/. Until then it's published if it's complete first.
- A file has arrived when it has its stated size, hasn't changed for the settle time, and isn't open for writing. Linux only tells the last to root and to the file's owner.
- A package that isn't in public/ also has to match any SHA-256 that a list of its index gives it (SHA256 in Packages, Checksums-Sha256 in Sources, in either case). Until it does, the status page names it as having the wrong contents. While it waits, a section reads it once, and again only if it changes or the watcher restarts.
- Apart from extras, only the files that an index leads to are published: those in its SHA256 field, and those that its Packages, Sources and patch lists name. Installer images, for example, aren't.
- A list that an index names both plain and compressed is unpacked if only the compressed one arrives. If that gives other contents, the index waits for the plain one.
- A list is read in each of its plain, gzip, xz, zstd and bzip2 forms, and the index waits for the files that any of them names. Other forms, such as lz4, are published unread, and an index that has a list in no readable form is refused.
- A list's usual name changes with the index. Its old contents stay for the grace period under by-hash/SHA256, and under by-hash/SHA512 too if the index has that field. A list that's no longer named keeps its usual name too, unless its architecture is dropped, until the section's first publication after that.
- SHA-512 digests aren't checked. An index that gives an earlier list's to one of another size isn't published while that list is kept.
- A section is signed while it has an InRelease or a Release.gpg in incoming/, or its public index is an InRelease. It's then published with InRelease alone. A Release that was already waiting goes on waiting, as if it were unfinished, and the status page says why. One that's already public stays until it's replaced, and can still gain architectures.
- An unsigned Release has no end mark, so one that's left cut off after a whole line is taken as it is until the rest comes, unless an earlier field names a file that was cut from its SHA256 field.
- A row whose whole name is Release, InRelease or Release.gpg is ignored, in any digest field, and doesn't count as a file that the index names. An index with no other rows is refused.
- An index is refused if it's over 10 MB, lacks a Date in UTC or a SHA256 field, gives one file two sizes or two SHA-256 digests, gives a malformed one, names a file only by another digest, or names a path that leaves the mirror. A package's path can't begin with dists/, status.html or a hidden name, and a list's can't begin with InRelease or Release, or go through by-hash/.
- Links in incoming/ are followed if they stay inside it, and are published as ordinary files and folders. So dists/stable is a section of its own.
- A section that disappears from incoming/ stays public until it's withdrawn, and then its waiting indexes are dropped. One that's withdrawn while it's still in incoming/ is published again, but not with an older index. It's forgotten once it has left both folders and its last grace period is over, and may then begin again at any date.
- The folder that was last withdrawn can be moved back during its grace period, whether or not the watcher is running.
- A crash can lengthen a grace period, and setting the clock while the watcher runs doesn't change one. A restart goes by the clock, and applies its `--grace` to earlier retirements too.
- The watcher refuses to start if another copy is running, if a record of held files is damaged, or if public/ has an index that it didn't publish.
- An attempt that's known to have failed before visitors could see its index keeps no size, whatever made it fail. The packages that it placed stay for its retries, for up to a grace period after the last, and count as present meanwhile for an index that gives them their SHA-256, or none. They give way to any index that needs their names, at another size or as folders, or their folders' names for files.
- A file in public/ is only taken for a package unread if the index gives no SHA-256, or the file is needed by an index that's public or within its grace period. Any other is read first. If it doesn't match, the index waits for the good file in incoming/, which then takes its place. While another index is being published with the file, it also waits for that attempt to end, which bends rule 3, and the status page says so.
- If a crash leaves it in doubt whether an index was seen, it keeps its files and sizes for a grace period. Failed retries don't lengthen that, or the grace period of an index that was withdrawn.
- A section that needs more than `--memory` is stopped, and counts as work that fails. The limit is a loose one, and leaves out the ledger.
- While an index keeps failing, its section's other waiting indexes and its gain get their turns after each try, newest first, as if it were unfinished. They wait for as long as a try takes. A section that's stopped by `--memory` is stopped as a whole.
- Work that fails is tried again after 30 seconds, and its section isn't looked at meanwhile. That includes an index that needs a folder or a file where another section's attempt still has the other. Without inotify, that's also how often incoming/ is looked at.
- The status page counts every lacking file by its reason, and names the first 25 for each. A file that a failure kept from being looked for is called unchecked. While a section is shown as working, so is each file that the previous look didn't find. It gives a failure's paths from the mirror's folder down, as public/pool/x/y, and the log has them in full.
- `--extras` names files in incoming/ that are published at the same paths, whatever the sections are waiting for. An empty path, or one that a package couldn't have, is a usage error, and repeats count once.
- An extra's public copy is replaced once a changed version has arrived, even at the same size, and after each restart. It's removed without a grace period when the file leaves incoming/, or a folder, a special file or a link to nothing takes its place. It stays while the file is being written or can't be read, as behind a link that leaves incoming/. One that's dropped from the option stays as it is.
- The status page names every extra that's absent or waiting, with the reason, and none that's up to date.
- Where an extra's path is also a package's, the package wins. An extra is neither replaced nor removed while its path is a package of an index that's public, being published or within its grace period. An index that comes to name the path of an extra, even a dropped one, waits for that file in incoming/ like any new package. The extra's copy then gives way unless it matches.
- An extra waits if it needs a folder where public/ has a file, or the reverse, though a failed attempt's packages give way to it. It also waits if it's larger than the disk's free space. Up to 32 are copied at a time.
- Packages, lists and extras are readable by everyone. Folders, indexes and the status page follow the umask.
