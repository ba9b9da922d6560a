# Notes

## Rules that must always hold
1. A file is called lost only if both catalogs list it and storage doesn't have it, and no such file is left out.
2. A file is called an orphan only if neither catalog lists it or a path above it. I'm never told to delete any other, by itself or with its folder, so a transfer in progress and a damaged copy are safe.
3. A site with uninterpreted addresses gets no deletion suggestions.
4. I'm never told to delete a file, by itself or with its folder, that has the file name of a copy lost at its site.
5. Each orphan is reported exactly once, on its own line or in one folder's count.
6. Two addresses for the same stored file count as one copy.
7. No address is guessed at or dropped: it leads to one storage path, or it's reported as uninterpreted.
8. A copy is called damaged only if storage contradicts a value that both catalogs give.
9. A copy whose size or checksum contradicts its own rows in the later catalog is never called surviving.
10. Files with no surviving copy come first, whether they're lost or damaged.
11. Unless I allow it for that site, I get no report when a catalog or a listing has nothing for a site that I'm checking.
12. If I get a report, every file that I gave was read, and no file's paths stood for two sites.
13. Byte-order marks at the start of a catalog's rows never change my report.

## Other rules
### Addresses and rules
- A site's host is looked for in an uninterpreted address by whole labels, and under any number of `%` escapes. Its case is folded widely, so `ß` matches `ss`, and the Turkish `ı` and `İ` match `i`. Its `xn--` form, or one whose accents are composed in another way, is another host.
- An uninterpreted address counts against all sites if the rules know neither the site that its line names nor the host that Python finds.
- The rules are refused if a site has one prefix twice, or if two sites on one host have overlapping folders or prefixes. Once two sites share a host, all of their folders are compared, even those in rules for their other hosts.

### Catalogs and listings
- `--before` and `--after` can't be the same file, and no two inputs can be the same pipe.
- A catalog or a listing is refused if it isn't UTF-8, or if its last line has no line ending, since it may have been cut short. That holds even if the line is only a byte-order mark. CR LF is accepted, and so are one mark at the start of a listing, and empty lines in a catalog. There are no comments or headers.
- In a listed path, `a//b` is `a/b`. A listing is refused if a path has a `.` or `..`, is outside its site's folders, or is a folder. A folder is known by a final slash, by a listed file below it, or, if no catalog lists the path itself, by a cataloged file below it.
- A listing is refused if it has an empty line after a path, or if only some of its paths end in CR LF, since a stored name may end in an LF or a CR.
- A file's first line that isn't empty settles whether it has sizes and checksums, and for a listing, how its lines end. So a listing is misread if every name ends in a CR, or in a tab, a size, a tab and a checksum. It's also misread if a folder's name ends in an LF and has a whole storage path below it. README.md's longer `find` command leaves all of those out.
- Pooled values that disagree are refused even at a site with no listing. The refusal names the storage path, and the file and line where the disagreement showed. An uninterpreted row's values have to be well formed, but are never pooled or compared.
- The refusal of an empty input names the site, the file and `--allow-empty`. If several fall short, it names one.

### The report
- Uninterpreted addresses are reported for all sites, listed or not. The other findings are only for listed sites.
- A copy at a site with no listing, or one that was registered too late to be listed, is "unchecked". A leaving copy isn't, and an uninterpreted address is never counted as a copy.
- Among losses with as many surviving copies, those with fewer unchecked copies come first, then those with no uninterpreted address in the later catalog, and then they go by name, site and path.
- A missing path that the two catalogs give to different files is in transit, and not lost. So a lost file that's renamed between them waits for the next run.
- A copy whose address is interpreted in only one catalog is reported as in transit, beside the uninterpreted address.
- Paths are compared by whole names, so `/eos/dx` isn't below `/eos/d`.
- All `unmatched` lines go together, by site and then path. A file that's kept for a cataloged path above it says `keep: a catalog lists a folder above it`.
- Only a site's own rules keep its folders from being grouped, and only by their `folder`, not their `prefix`.
- Control characters in a name, a site or an address are printed as U+FFFD.

### The summary
- The counts `lost`, `damaged` and `not compared` count a stored file once for each logical file that has it. A changing copy may also be counted as not compared.
- Known orphan bytes leave out `unmatched` files. They include a grouped folder's known sizes, even if its line gives no size.
