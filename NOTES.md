# Notes

## Open questions
SPEC.md leaves these open. Each has the answer that the program uses for now.

- **Whose is an address that can't be interpreted?** It counts against the site that its catalog line names, and against every site that has a rule for a host that's anywhere in it, since a damaged address has no sure place for its host, and a proxy's has two. A host is matched by whole labels, in any case, as it's written or under any number of `%` escapes. If the rules know neither the site nor the host that Python finds, it counts against all sites.
- **Should an address with no known host stop deletions everywhere?** It doesn't, if its line names a known site. So if that's the wrong site, and the address is a bare path or uses an alias, its file is suggested for deletion. The alternative is safer, but lets one bad row stop every site's cleanup.
- **Should one odd name in a listing stop the whole report?** It does, so anyone who can store a file with a final blank or a control character can hold up every site's report. The alternative is to report that name and go on. That would need listings from `find -print0`, which would also settle two cases that lines can't: every name in a listing ends in a CR, or a folder's name ends in an LF and has a whole storage path below it.
- **Can an address mean more than the file at its path?** Only the files below that path. If it leads to a link, it's called lost, and the link's target is an orphan unless it's cataloged too. A suffix such as FTP's `;type=i` is part of the name.
- **Can two sites share storage under different hosts?** That can't be noticed, and each one's files would be orphans at the other, so they have to be written as one site. All of one site's hosts are taken to lead to one file system.
- **Is a file an orphan at a site with uninterpreted addresses?** One of those addresses may name it, so it's reported as `unmatched`, and not as an orphan.
- **What is a surviving copy?** One that the later catalog lists and a listing shows. A copy at a site with no listing, or one that was registered too late to be listed, is only "unchecked". A copy that the later catalog has dropped is being deleted, so it doesn't count.
- **What if the two catalogs give a missing path to different files?** Neither file is listed there by both, so the path is in transit and not lost. A lost file that's renamed between the catalogs therefore waits for the next run.
- **Is `a//b` the same stored file as `a/b`?** Yes: storage is taken to be a file system. In an object store they could be two files.

## Rules that must always hold
1. A file is called lost only if both catalogs list it and storage doesn't have it, and no such file is left out.
2. A file is called an orphan only if neither catalog lists it, so I'm never told to delete a transfer in progress.
3. A site with uninterpreted addresses gets no deletion suggestions.
4. Two addresses for the same stored file count as one copy.
5. Files with no surviving copy come first.
6. No address is guessed at or dropped: it leads to one storage path, or it's reported as uninterpreted.
7. Unless I allow it for that site, I get no report when a catalog or a listing has nothing for a site that I'm checking.
8. I'm never told to delete a file that either catalog lists, or one below a path that either lists.

## Other rules
- Among losses with as many surviving copies, those with fewer unchecked copies come first, then those with no uninterpreted address in the later catalog, and then they go by name.
- A loss says "no surviving copy" only if the later catalog has nothing else for the file that could be one. Otherwise it says "no copy seen". An uninterpreted address is never counted as a copy.
- A copy whose address is interpreted in only one catalog is reported as in transit, beside the uninterpreted address.
- Uninterpreted addresses are reported for all sites, listed or not. The other findings are only for listed sites.
- A file below a cataloged path says `keep: a catalog lists a folder above it`, unless an uninterpreted address counts against its site. Whole names are compared, so `/eos/dx` isn't below `/eos/d`. All `unmatched` lines go together, by site and then path.
- Several `--listing` options for one site are merged.
- The refusal of an empty input names the site, the file and `--allow-empty`. If several fall short, it names one.
- A listing is refused if it has a path outside its site's folders, or a folder, which is known by a final slash, by a listed file below it, or, if no catalog lists the path itself, by a cataloged file below it. So is one with a path that has a control character, a `.` or `..`, or a final blank.
- A catalog or a listing is refused if it isn't UTF-8, or if its last line has no line ending, since it may have been cut short. CR LF and a byte-order mark are accepted, and so are empty lines in a catalog. There are no comments or headers.
- A listing is refused if it has an empty line after a path, or if only some of its paths end in CR LF, since a stored name may end in an LF or a CR.
- `--before` and `--after` can't be the same file, and no two inputs can be the same pipe.
- The rules are refused if a site has one prefix twice, or if two sites on one host have overlapping folders or prefixes. Once two sites share a host, all of their folders are compared, even those in rules for their other hosts.
- Control characters in a name, a site or an address are printed as U+FFFD.
