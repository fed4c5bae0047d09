# Notes

## Open questions
- **Which kind of mirror?** SPEC.md names no format. This is for APT archives, such as Debian's. A section is a folder in dists/, and its index is its InRelease or Release file, with the package lists that this names.
- **What if a new index gives an old name another size?** Publishing it would break rule 1 or 2, so it waits until no public or recently retired index has that name. If the other index is in another section, this bends rule 3. It's the only way that one section holds up another, and the status page names both.
- **Should packages be checked by hash too?** SPEC.md says names and sizes, so a damaged package of the right size is published. Only the files in dists/ are checked by SHA-256, because they keep their names from one index to the next, and often their sizes.
- **Should a mirror be able to leave out architectures?** By rule 1 it can't, since the signed index names them all. Such a section waits, and the status page says for what.

## Rules that must always hold
1. Every file named by a public index is present at its stated size, even after a crash or a power cut.
2. A file is removed only after every index that listed it has been retired for the grace period.
3. One stalled section never delays another.
4. A section never goes back to an older index.
5. Nothing that arrives, however it's named or written, changes a file that visitors are using or any file outside the mirror.
6. The status page explains every delay.
