# Grid Storage Roll Call

A computing grid keeps copies of each physics data file at several sites, and a catalog records their addresses. Over time, the catalog and the storage drift apart. `rollcall` compares them. It reports the copies that are lost or damaged, with the worst first, and the orphans, which are stored files that the catalog doesn't know.

One stored file may have addresses with several protocols, ports and path prefixes, and `rollcall` counts them as one copy. It reads the catalog as it was both before and after storage was listed, so that it can tell a transfer in progress from a loss or an orphan. It only suggests deletions, and never deletes anything.

## Running an audit
Build the program first, which needs Stet, Python 3.11 or later and a C compiler. Keep the folder out/ together, since it holds the Python that splits addresses.

    stet release -o out/rollcall

Then write the rules for your sites. Each rule gives an address prefix, and the storage folder that it leads to. These are from [example/](example), like the other inputs below:

    {
      "CERN": {
        "ignored_parameters": ["svcClass"],
        "rules": [
          {"prefix": "root://eos.example//eos/", "folder": "/eos"},
          {"prefix": "davs://eos.example:8444/dav/", "folder": "/eos"}
        ]
      },
      "DESY": {
        "rules": [
          {"prefix": "srm://dcache.example/pnfs/", "folder": "/pnfs"},
          {"prefix": "root://dcache.example//store/", "folder": "/pnfs"}
        ]
      }
    }

An audit has four steps. Leave more time on each side of the listing than your slowest transfer takes, or an upload may be taken for an orphan.

**1. Dump the catalog** to before.tsv. Each line has a logical file's name, a site and an address, with tabs between them.

    run1	CERN	root://eos.example//eos/run1.root
    run1	DESY	srm://dcache.example:8443/srm/managerv2?SFN=/pnfs/run1.root
    run2	CERN	root://eos.example:1094//eos/run2.root?svcClass=t0
    run2	CERN	davs://eos.example:8444/dav/run2.root
    run3	DESY	root://dcache.example/store/run3.root

**2. List the storage** of each site that you want checked, as with `find /eos -type f > cern.txt`. Each line has the absolute path of one file.

    /eos/run4.root
    /eos/scratch.tmp

DESY's listing is in desy.txt:

    /pnfs/run1.root
    /pnfs/run3.root

**3. Dump the catalog again,** to after.tsv. Here some of the addresses have changed their style, and run4 is new.

    run1	CERN	davs://eos.example:8444/dav/run1.root
    run1	DESY	root://dcache.example//store/run1.root
    run2	CERN	root://eos.example//eos//run2.root
    run2	CERN	davs://eos.example:8444/dav/run2.root
    run3	DESY	root://dcache.example/store/run3.root
    run4	CERN	root://eos.example//eos/run4.root

**4. Run the command.**

    cd example
    ../out/rollcall --rules rules.json --before before.tsv --after after.tsv \
      --listing CERN=cern.txt --listing DESY=desy.txt

It prints this report on standard output:

    lost	CERN	/eos/run2.root	run2	no surviving copy
    lost	CERN	/eos/run1.root	run1	1 surviving copy: DESY:/pnfs/run1.root
    orphan	CERN	/eos/scratch.tmp	-	deletion suggested
    unmatched	DESY	/pnfs/run3.root	-	keep: an uninterpreted address may name it
    uninterpreted	DESY	root://dcache.example/store/run3.root	run3	before, line 5: none of its site's rules covers it
    uninterpreted	DESY	root://dcache.example/store/run3.root	run3	after, line 5: none of its site's rules covers it
    in-transit	CERN	/eos/run4.root	run4	arriving, in the listing

It prints this summary on standard error, and exits with 1:

    CERN: 2 lost, 0 damaged, 1 orphan, 0 unmatched, 0 uninterpreted, 1 in-transit
    DESY: 0 lost, 0 damaged, 0 orphan, 1 unmatched, 2 uninterpreted, 0 in-transit; 1 not compared; no deletions are suggested, since an uninterpreted address may be here

CERN has lost the only copy of run2, and a copy of run1 that DESY can replace. Neither catalog knows scratch.tmp. The address of run3 has only one slash after its host, so no rule covers it, and nothing at DESY is suggested for deletion until that's mended. Finally, run4 was arriving while storage was listed.

Read the [limits](#limits) before you delete anything.

### Reading the report
Each finding is a line of five fields, with tabs between them: its kind, the site, the path or address, the file's name, and details.

| Kind | Meaning |
|-|-|
| `lost` | Both catalogs list this copy, and the site's listing doesn't. |
| `damaged` | Storage has this copy, but with another size or checksum than both catalogs give, and the catalogs disagree on neither. It's ranked among the lost. |
| `orphan` | Storage has it, neither catalog lists it, and there's no reason to keep it as `unmatched`. These are the deletion suggestions. The details give the size, if it's known. |
| `unmatched` | It would be an orphan, but the site has an uninterpreted address, or else a catalog lists a folder above it, or else a copy that's lost at its site has the same file name. The details give the first of those reasons. |
| `uninterpreted` | This address wasn't mapped to a path. The details say why. |
| `in-transit` | Only one catalog lists this copy, so it was arriving or leaving. Or it's changing: both list it and storage has it, but their values disagree in any other way, so it may have been rewritten. |

The exit code is 0 if nothing but transfers was found, 1 for any other finding, 2 for bad input, which gives no report, and 3 if the report couldn't be written.

A damaged copy's details end with what's wrong, as in `no surviving copy; size 10, expected 20; checksum 0000abcd, expected 00c0ffee`. It's never counted among a file's copies. Any other copy whose listing contradicts the later catalog is unchecked, and not surviving. An unknown value contradicts nothing, so a copy with no values survives just by being listed.

A dataset may be registered as one folder. The stored files below it, at any depth, are kept as `unmatched` unless they're cataloged too. The folder's own path is still lost or in transit, since no file is there.

A lost file may only have been moved. So if `/eos/x` is lost, that site's uncataloged `/eos/new/x` is `unmatched`, and says `keep: a lost copy has the same file name`. A file name is the part of the path after the last slash, and is compared exactly. Sizes, checksums and surviving copies make no difference. Damaged and in-transit copies hold no name back.

The summary has a line for each listed site. In it, `not compared` counts the copies that are in both catalogs and the listing, but have no size or checksum that all three give, so damage to them can't be reported. It's left out at 0. If any orphan has a size, the line also gives their total, as in `known orphan bytes: 4096`.

### Checking sizes and checksums
Damage can only be found if the inputs give sizes or checksums, which this page calls values. A catalog's or a listing's lines may end with two more fields, each after a tab: the size in bytes, as 1 to 15 decimal digits, and the Adler-32 checksum, as 1 to 8 hexadecimal digits in either case. Write `-` for a value that's unknown, since an empty field is refused. Within one file, every line has the two fields or none does. With GNU find, this lists storage with sizes:

    find /eos -type f -printf '%p\t%s\t-\n'

One catalog's rows for the same logical file and stored file pool their known values. So do a site's lines for one path, so checksums can come in a second `--listing`. If pooled values disagree, there's no report.

### Grouping orphans
A dataset that was left behind can give thousands of orphans. With `--group-orphans`, its folder takes one line, which stands where the first of its files would have:

    orphan	CERN	/eos/old/	-	deletion suggested; whole folder, 3 files; size 4096

A folder is grouped if its site's listing shows at least two files below it, at any depth, and all of them are orphans. Where such folders nest, only the highest is printed. Its path ends with a slash, and its size is left out unless every file's is known. These are never grouped:
- A folder that the site's rules name, or one above that.
- A folder with a path below it that either catalog lists, even if the listing doesn't show it. Deleting the folder could take a file that arrived after the listing.

The other lines, the exit code and the summary are the same as without the option, so the summary still counts files.

### More about the inputs
A listing has to give every file in its site's folders, with no empty lines between or after them. It may be in several files, each with its own `--listing`. Any input may be a pipe.

A repeated `--rules`, `--before` or `--after` is refused. If a catalog comes in parts, join them, as with `cat`. Any byte-order marks at the start of a catalog's line are dropped, and a line with nothing else is empty.

A listing file that has a path is refused if it's given for two sites, even under another name or through a link. Separate files with equal contents are accepted. So is one file given twice for one site, or one empty file for several sites that `--allow-empty` names, unless it's a pipe.

For each site with a `--listing`, both catalogs must have a row that names the site, even if its address is uninterpreted, and each of its listing files must have a path. Otherwise there's no report. If a site really is new, retired or wiped, `--allow-empty SITE` lifts these checks for that site alone, and its empty inputs are believed. The option can be repeated, and has to name a listed site.

### How addresses are read
The protocols are `root`, `roots`, `xroot`, `xroots`, `srm`, `gsiftp`, `http`, `https`, `dav`, `davs`, `dcap` and `gsidcap`. Each protocol, host and port needs its own rule. The longest prefix that matches is used. A site's `ignored_parameters` names the query parameters that don't change which file is meant.

| Written | Read as |
|-|-|
| `root://HOST.:1094//a//b` | `root://host//a/b`. The case of a host's ASCII letters, its final dot, a default port and doubled slashes inside a path don't matter. |
| `root://host/a` | A relative path, which only a rule with one slash after the host matches. |
| `srm://host/srm/managerv2?SFN=/a` | `srm://host/a` |
| `davs://host/a%20b` | `/a b`. Escapes are decoded for HTTP, WebDAV and GridFTP. |
| Any other `%`, a `%2F`, a parameter that isn't ignored, a second `?`, a `#`, a user name, a host with a capital outside ASCII, `.` or `..`, a final slash, or an address inside the path, even an escaped one or `/root:/host/a` | Uninterpreted |

An uninterpreted address counts against the site that its line names, and against any site whose host appears in it, even if it's too garbled to split. The host is found in any case, outside ASCII too, written plainly or under `%` escapes. None of those sites gets any deletion suggestions.

## Limits
### Those that can cost a needed file
- An upload that begins before the listing, and isn't registered until after the second catalog, looks like an orphan.
- A dump that stops between two lines can't be told from a whole one, so check that each writer succeeded. If both catalogs lack a row, its file is suggested for deletion. A listing that's cut short gives false losses.
- A grouped folder is judged only by the listing and the two catalogs. Deleting it whole also takes anything that they don't show, such as a link, a name that the listing left out, or a file that was registered after the second catalog.
- Sites that share storage under different hosts must be written as one site. Otherwise each one's files are orphans at the other.
- Swapped listings can't be noticed where sites have the same folders, and nor can a copy of one site's listing that's given for another.
- An address must not lead to or through a link. Its copy would be called lost, and the link's target an orphan unless that's cataloged too, or has the same file name.
- Addresses are literal. A suffix such as `;type=i`, a `~`, a `*`, an invisible space or a differently composed accent can give a false loss, and get the real file suggested for deletion. A `;` doesn't end a parameter, so an ignored one can swallow a file's name, as in `?svcClass=t0;SFN=/x`.
- If an address's line names the wrong site, and its host is missing or unknown, it counts only against the site that's named. Its file can then be suggested at the right site.
- A lost file that was renamed as well as moved is still suggested for deletion. So are the files of a dataset that's registered as one folder, if that folder was moved.
- A cataloged folder keeps only the files below its own storage path, and not those that a longer prefix maps elsewhere.

### Those that can hide or misjudge a loss
- All of a site's hosts are taken to lead to one file system. If two of them have separate disks with the same paths, a file on one hides its loss from the other.
- Damage waits for the next run if the catalogs disagree on a value, or if only one of them gives the value that storage contradicts. Until then, the copy is in transit.
- A leaving copy isn't counted as surviving, though it may still be stored. An arriving copy can be counted, if the listing shows it.
- Rows with one name are one file, even if that name is `-`. So with a placeholder for a name, one file can pass for another's surviving copy.
- A copy is compared only with its own rows' values, and not with those of its file's other copies. If the later catalog gives a file the size 20 at CERN and `-` at DESY, then DESY's copy is called surviving even if it's listed with the size 10.

### Those that can hold up an audit or a cleanup
- Listings are read before catalogs. So if one writer fills named pipes and begins with a catalog, it and the program wait for each other forever.
- Everything is held in memory. Two catalogs of two million rows each took under a minute and 1.4 GB, or 2.4 GB with every file lost, and 2.7 GB with every file damaged. Memory also grows with the length of names and the depth of paths. Grouping orphans made little difference to the time or the memory.
- A logical file is expected to have few copies, since the work for each one that's lost or damaged grows with their number.
- One loss holds back all of its site's files of that name, however many there are, and whatever they hold.
- One stored name with a control character or a final blank stops the whole report, and so does one that isn't UTF-8.

This command, for GNU find, lists sizes too, and leaves out the paths with a control character or a final blank. Its `-regex` covers Unicode's control characters, line separators and direction marks. The files that it leaves out aren't checked.

    LC_ALL=C find /eos -type f ! -path '*[[:cntrl:]]*' ! -name '* ' \
      -regextype posix-extended \
      ! -regex "$(printf '.*(\302[\200-\237]|\330\234|\342\200[\216\217\250-\256]|\342\201[\246-\251]).*')" \
      -printf '%p\t%s\t-\n'

## What's proved
The proofs cover runs that finish. They start from the options, the rules and the lines as they were read, and from Python's split of each address. They end at which findings are printed, and most of each line's words are only tested.

Below, a catalog "lists" a path if the rules map one of its addresses to that path, at that site. A file that's needed in another way, such as through a link or by another site, can still be suggested for deletion (see [Limits](#limits)).

**Addresses**
- An address is only accepted if each of its parameters is ignored by its site or is SRM's one `SFN`. Escapes are decoded once, and only for HTTP, WebDAV and GridFTP. A host's final dot, a default port and doubled slashes inside a path don't change the file.
- An accepted address with no final slash is mapped exactly when one of its site's rules covers it. The longest prefix is swapped for its folder, whatever the order of the rules, and the rest of the path is kept. No address can be mapped at two sites.
- An uninterpreted address counts against the site that its line names, and each site whose host appears in it, as written or decoded once, with its ASCII letters in either case, even if it couldn't be split. If the rules know the named site, it counts against another only when that one's host is found in it.

**Catalogs and listings**
- Each row becomes a copy at the path that its address maps to, or is kept as uninterpreted if it maps to none. Adding rows to a catalog adds nothing else, and two addresses that map to one path are one copy.
- Storage has exactly the paths that the listings' lines gave. A bad row or path is never skipped.
- A size or a checksum is accepted exactly when it's `-` or has the digits given above, and it's read as the number that they spell.
- A copy in a catalog, or a path in storage, has exactly the known values of its own lines. If those disagree, there's no report.
- Unless `--allow-empty` names it, there's no report if a listed site has no row in one of the catalogs, or no path in one of its listing files.

**Findings**
- A copy is printed as `lost` exactly when both catalogs list it, and its site was listed without it.
- A copy is printed as `damaged` exactly when the catalogs disagree on neither value, and its listing contradicts one that both give. It's never an orphan.
- A stored file is an `orphan` exactly when neither catalog lists it or a path above it at its site, no uninterpreted address counts against its site, and no copy that's lost there has its file name. No orphan has a listed or cataloged file below it.
- No suggested deletion, of a file or of a folder, takes a listed file that has the file name of a copy lost at its site.
- Each orphan is reported exactly once. It has its own line, unless `--group-orphans` puts it in a folder's.
- With that option, a folder is printed exactly when it [can be grouped](#grouping-orphans) and no folder above it can. Its line stands where its first file's would, and replaces the lines of all the listed files below it. Neither catalog lists the folder, or a path above or below it.
- A loss is a lost or a damaged copy. Another copy of its file survives exactly when the later catalog lists it, and a listing shows it with no size or checksum that contradicts that copy's own rows in that catalog. Each is counted once, and a damaged copy is neither surviving nor unchecked.
- A loss says "no surviving copy" exactly when the later catalog has only lost or damaged copies for the file, and no uninterpreted address. Any other loss says "no copy seen" exactly when no copy survives.
- Losses lead the report, in order of how many copies survive, so those with none come first.
- Every uninterpreted address is printed. A copy at a listed site is in transit exactly when just one catalog lists it, or else it's in both and in the listing, isn't damaged, and two of the three disagree on a value.
- Each finding is one line of five fields, whatever its name or address holds.
- Once a report is written, the exit code is 0 exactly when it has only transfers, and otherwise 1. An input file that's refused gives 2, and prints no findings.

## What's only tested or checked
Python's split of each address is checked on every call: if the parts don't spell the address again, it's uninterpreted. That check is itself only tested, and so are these:
- Loading the rules from JSON, and reading a file as lines, including which site each listing belongs to, and that no file's paths stand for two sites.
- That byte-order marks at the start of a catalog's lines never change the report.
- That a file is refused if only some of its lines have values.
- That good input is accepted, that a repeated `--rules`, `--before` or `--after` is refused, and that one pipe is never read twice.
- That `--allow-empty` does lift the checks and has to name a listed site, and the words of each refusal.
- Finding a host that has capitals outside ASCII or is under invalid or repeated escapes, and noticing an inner address that has lost a slash.
- Each protocol's default port and family, and that the case of a host's ASCII letters doesn't change where an address leads.
- That an address with a query or an escape is accepted when it should be. For any other, that's proved, unless its path has `://` or a folder named for a protocol and a colon, such as `root:` in any case.
- That no finding other than an orphan is printed twice, and that a path is printed exactly.
- That `--group-orphans` changes neither the summary nor the exit code.
- The words of the report, including each kind's name, the copies that a loss names and their printed number, the sizes and checksums that are printed, a folder's printed count and size, the `unmatched` and `in-transit` lines, and the summary with its counts and orphan bytes.

The tests compare the whole command with a simple model, on generated grids that have nested prefixes, two sites on one host, odd characters in names, misfiled or garbled addresses, and sizes and checksums. They also try each of a copy's six values as unknown or one of two numbers, in every combination. Grouping is also compared with a plain version on generated trees of folders. Nothing has been tried on a real catalog.
