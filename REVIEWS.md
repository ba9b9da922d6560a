# Reviews

## 2027-01-07, at 4541e01
One bug was found, on the command line. None was found in the grouping itself.

### Bug: a repeated `--before` or `--after` drops a catalog, and its files are suggested for deletion
Take example/rules.json and a catalog that's dumped in two parts, with tabs between the fields:

    atlas0.tsv and atlas1.tsv:  x	CERN	root://eos.example//eos/atlas/x
                                y	CERN	root://eos.example//eos/atlas/y
    cms0.tsv and cms1.tsv:      k	CERN	root://eos.example//eos/k
    cern.txt:                   /eos/k
                                /eos/atlas/x
                                /eos/atlas/y

    rollcall --rules rules.json --before atlas0.tsv --before cms0.tsv \
      --after atlas1.tsv --after cms1.tsv --listing CERN=cern.txt --group-orphans

**The right answer** is a refusal with exit code 2, or else no findings. Each stored file is in a catalog that was given, and rule 8 in NOTES.md says that such a file is never suggested for deletion. `--help` doesn't say that these options can be repeated, but it's a natural thing to try, since `--listing` can.

**The program** exits with 1, gives no warning, and prints:

    orphan	CERN	/eos/atlas/	-	deletion suggested; whole folder, 2 files

It also happens without `--group-orphans`. An earlier `--before`, `--after` or `--rules` passes in silence even if its file doesn't exist.

### For the owner to decide
Each of these was run, and each looks deliberate. README.md or NOTES.md names all but number 8. The limits that tickets have settled are here too, since a folder's line can now make them cost more.

A needed file is suggested for deletion:
1. **A grouped folder holds more than its line says.** With `old/a`, `old/b`, a link, and a name that `find` left out for its final blank, the line says `whole folder, 2 files`. Deleting the folder takes four things. A file registered after the second catalog would go too.
2. **An address goes through a link.** With `cur` linked to `real`, and `cur/x` and `cur/y` cataloged, both are called lost and all of `real/` is suggested. Those are the only copies.
3. **Both catalogs stop between two lines.** The missing rows' files are suggested, as a whole folder. A listing that's cut there, or that leaves out one of the site's folders, gives false losses.
4. **A row names the wrong site, and a host that isn't the right site's.** `x DESY root://alias.example//eos/d/x` is uninterpreted, but CERN's `/eos/d/` is suggested.
5. **Two sites share storage under different hosts.** If site T's folder `/eos/t` is inside CERN's `/eos`, then `/eos/t/` is suggested at CERN, though T's rules name it and the catalogs list a file in it.
6. **A cataloged folder is also a rule's prefix.** With a second rule from `root://eos.example//eos/d/` to `/pool`, and a dataset at `root://eos.example//eos/d`, its subfolder `/pool/s/` is suggested.
7. **An address has a suffix.** `gsiftp://eos.example/eos/k;type=i` is called lost, and `/eos/k` is suggested. So it goes with a final no-break or zero-width space, where the two lines seem to have one path.

A loss is hidden or misjudged:

8. **A byte-order mark after the first line becomes part of a name,** as when parts that each have one are joined by `cat`. If missing file `x` has the mark in just one catalog, it's in transit, with exit code 0. If just its good copy's row has the mark, the loss says `no surviving copy`. A test asks for the mark to be kept, but NOTES.md says only that one is accepted.
9. **A missing file is renamed between the catalogs.** It's in transit, with exit code 0.
10. **The catalogs disagree on the checksum, but both give the size 20.** A stored copy of size 0 is `changing`, with exit code 0.
11. **A copy is compared only with its own rows.** One of size 0 is called surviving, though its file's other row says 20. If two logical files share a stored file, one report can call it damaged for one and surviving for the other.
12. **A dataset that's registered as a folder** is always `lost`, with `no surviving copy` if it's at one site. So it's ranked among the worst losses even when all of its files are there.
13. **A plain `find` meets odd names.** If every name ends in a CR, or in what looks like a size and a checksum, or if a folder's name ends in an LF and has a whole path below it, a missing file can pass as present.

Slow:

14. **One name has many lost copies,** as if the first column gave the dataset. 4,000 took 0.7 s, and 40,000 took 66 s.

The open question in NOTES.md behaves as it says: an arriving or a leaving path that isn't in the listing keeps its folder from being grouped. That departs from the ticket, on the safe side.

### What else was tried, with no fault found
- 3,000 generated grids, with and without grouping, against a separate model. They had nested rule folders, cataloged folders, names that sort around a slash, repeated lines, several spellings of each address, and sizes and checksums. The orphans, folders, losses and their ranking, unmatched files and exit codes agreed. The option changed no other line, nor the summary.
- Odd ports, queries, `SFN`, escapes, doubled slashes, a NUL, an address of 50 MB, and `/` as a rule's folder.
- Each character below U+10FE80 that README.md's `find` command lets through is printed exactly. That private-use character is refused as a control character.
- Repeated keys in the rules, a header line, a file cut within a line or replaced during the run, one catalog given twice through a link, the report piped back in, a full or closed output, a missing Python folder, and a misleading `PYTHONPATH`.
- Two catalogs of two million rows, with 200,000 orphans: 26 s, and 25 s with grouping. The total size was exact past 64 bits. 200,000 uninterpreted rows against 150 sites of 12 rules took 5 s.

## 2027-01-08, at c228a24
This review looked where the last one didn't. The code is the same, so the bug above is still open. One more was found, which needs very unusual input.

### Minor bug: a capital outside ASCII hides a site's host, and its file is suggested for deletion
    rules.json:  {"A": {"rules": [{"prefix": "root://bücher.example//", "folder": "/a"}]},
                  "B": {"rules": [{"prefix": "root://b.example//", "folder": "/b"}]}}
    before.tsv and after.tsv:  k	A	root://bücher.example//k
                               x	B	root://b.example//root://BÜCHER.example//x
    a.txt:       /a/k
                 /a/x

    rollcall --rules rules.json --before before.tsv --after after.tsv --listing A=a.txt

**The right answer** is that `/a/x` is `unmatched`, as it is when the inner host is written `bücher` or `BüCHER`. NOTES.md says that a site's host is looked for anywhere in an uninterpreted address, "in any case".

**The program** reports the address as uninterpreted, and also prints:

    orphan	A	/a/x	-	deletion suggested

It does the same for `root://BÜCHER.example:port//x`, which can't be split, though `root://BÜCHER.example//x` does count against A.

### For the owner to decide
Each of these was run. None breaks a written rule, but each could hurt. The numbers go on from the last review's.

A needed file is suggested for deletion:

15. **A loss doesn't hold back an orphan that looks like the same file.** With `/eos/x` moved to `/eos/new/x` in storage alone, one line says `no surviving copy` and the next suggests deleting that copy, though its size and checksum are the catalog's. If a rule's folder is one level too high, every file is lost and their real folder is suggested whole. Nothing warns that no listed path matched.
16. **Nothing ties a listing to its site.** If two sites both use `/data`, swapping their listings gets their only copies suggested. One listing file is also accepted for both sites, with exit code 0, although one catalog given twice is refused.
17. **Some more addresses are taken literally.** `gsiftp://h/~/x`, `root://h//d/*`, an address followed by its size and checksum with blanks in place of tabs, and an accent that storage composes differently each give a loss, and the real file is suggested.
18. **An ignored parameter can swallow a file's name.** With `svcClass` ignored and the prefix `srm://h/`, `srm://h/srm/managerv2?svcClass=t0;SFN=/x` is read as the file `/srm/managerv2`, and `x` is suggested.

A loss is hidden or misjudged:

19. **A site's servers have separate disks with the same paths.** With `x` cataloged at both `root://disk//data/x` and `root://tape//data/x`, and missing from the tape's listing, the exit code is 0. NOTES.md says that a site's hosts lead to one file system, but README.md's limits don't.
20. **A path passes from one file to another.** If the catalogs give `/pnfs/p` first to `y` and then to `x`, with different values, and the listing has no values, it's named as `x`'s surviving copy. The listing may have seen `y`.
21. **The last copy is leaving.** The loss says `no surviving copy`, though another site's listing still shows the file. That copy might yet be saved, but it appears only among the transfers.
22. **Only the later catalog has values,** as on the first run with them. A stored copy of size 0, where 20 is expected, is `changing`, with exit code 0.
23. **Rows share a placeholder name,** such as `-`. One file is then named as another's surviving copy.

Stuck or large:

24. **One writer fills three named pipes in the order before, listing, after.** With 10,000 rows, the program and the writer wait for each other, with no message. It was stopped after 20 s.
25. **Number 14 also costs memory, if only some of the name's copies are lost.** With half of 12,000 lost, it took 13 s and 4.5 GB, and the report was 1.1 GB. With 4,000, it took 0.5 GB.

### What else was tried, with no fault found
- 400,000 randomly damaged addresses, in all twelve protocols, against a separate reader that doesn't use urllib. Each led to the same path, or was uninterpreted by both.
- 2,000 randomly damaged copies of example/, most with values added. None panicked, and the 1,685 that were refused printed no findings. Every output and exit code matched those of 903883d, from before grouping.
- Listing lines that end near each power of two from 4 KB to 256 KB, and 1 MB, whole or cut short, from a file or a pipe.
- A named pipe whose writer starts late and stalls for 130 s, a reader of the report that stalls for 70 s, a nonblocking output, and stopping and continuing the program. Ending it by a signal while it reads gives no report. Nor does killing Python, though its exit code, 101, isn't in README.md.
- The release build, moved to a folder with an odd name, and run through a link, by the PATH, with no environment, on one core, or with a standard stream closed.
- Malformed rules and options, odd site names, and IPv6 hosts. A site with `=` in its name can't be listed, and the run is refused.
- 200,000 rows against 10,000 rules took 13 s, and 5,000 listing files took 0.1 s. 100,000 uninterpreted addresses with 1 KB tokens, against 200 sites, took 33 s. Two million rows with values and names of 175 bytes took 31 s and 2.8 GB, twice README.md's figure for memory.
