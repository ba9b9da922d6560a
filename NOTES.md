# Notes

## Open questions
SPEC.md leaves these open. Each has the answer that the program uses for now.

- **Whose is an address that can't be interpreted?** It counts against the site that its catalog line names, and against every site that has a rule for its host. If the rules know neither the site nor the host, it counts against all sites.
- **Is a file an orphan at a site with uninterpreted addresses?** One of those addresses may name it, so it's reported as `unmatched`, and not as an orphan.
- **What is a surviving copy?** One that the later catalog lists and a listing shows. A copy at a site with no listing, or one that was registered too late to be listed, is only "unchecked". A copy that the later catalog has dropped is being deleted, so it doesn't count.
- **What if the two catalogs give a missing path to different files?** Neither file is listed there by both, so the path is in transit and not lost.
- **Is `a//b` the same stored file as `a/b`?** Yes: storage is taken to be a file system. In an object store they could be two files.

## Rules that must always hold
1. A file is called lost only if both catalogs list it and storage doesn't have it, and no such file is left out.
2. A file is called an orphan only if neither catalog lists it, so I'm never told to delete a transfer in progress.
3. A site with uninterpreted addresses gets no deletion suggestions.
4. Two addresses for the same stored file count as one copy.
5. Files with no surviving copy come first.
6. No address is guessed at or dropped: it leads to one storage path, or it's reported as uninterpreted.
