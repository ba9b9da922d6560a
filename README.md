# Grid Storage Roll Call

`rollcall` compares the listings of grid storage with the file catalog, as it was before and after they were taken. It reports lost files, with the worst first, and orphans, and keeps both apart from transfers in progress. It only reads: nothing is ever deleted.

## Running it
Building needs Python 3.11 or later and a C compiler. Keep the folder out/ together, since it holds the Python that splits addresses.

    stet release -o out/rollcall
    cd example
    ../out/rollcall --rules rules.json --before before.tsv --after after.tsv \
      --listing CERN=cern.txt --listing DESY=desy.txt

Each finding is a line of five fields, with tabs between them: its kind, the site, the path or address, the file's name, and details. A summary of each site goes to standard error. The example begins:

    lost	CERN	/eos/run2.root	run2	no surviving copy
    lost	CERN	/eos/run1.root	run1	1 surviving copy: DESY:/pnfs/run1.root
    orphan	CERN	/eos/scratch.tmp	-	deletion suggested
    unmatched	DESY	/pnfs/run3.root	-	keep: an uninterpreted address may name it

| Kind | Meaning |
|-|-|
| `lost` | Both catalogs list this copy, and the site's listing doesn't. |
| `orphan` | Storage has it, and neither catalog lists it. These are the deletion suggestions. |
| `unmatched` | It would be an orphan, but the site has an uninterpreted address. |
| `uninterpreted` | This address wasn't mapped to a path. The details say why. |
| `in-transit` | Only one catalog lists this copy, so it was arriving or leaving. |

An uninterpreted address counts against the site that its line names, and against any site whose host appears in it, even if it's too damaged to split.

The exit code is 0 if nothing but transfers was found, 1 for any other finding, 2 for bad input, which gives no report, and 3 if the report couldn't be written.

An upload that begins before the listing and isn't registered until after the second catalog looks like an orphan. So leave more time on each side of the listing than your slowest transfer takes.

## Inputs
[example/](example) has one of each. They may be pipes.

- **A catalog** has a line for each address: the logical file's name, the site and the address, with tabs between them.
- **A listing** has the absolute path of every file in a site's folders, one to a line, as `find /eos -type f` prints them. Give `--listing` for each site that you want checked.
- **The rules** give each site some address prefixes, and the storage folder that each leads to. The longest prefix that matches is used. `ignored_parameters` names the query parameters that don't change which file is meant.

## Addresses
The protocols are `root`, `roots`, `xroot`, `xroots`, `srm`, `gsiftp`, `http`, `https`, `dav`, `davs`, `dcap` and `gsidcap`. Each protocol, host and port needs its own rule.

| Written | Read as |
|-|-|
| `root://HOST.:1094//a//b` | `root://host//a/b`. A host's case or final dot, a default port and doubled slashes inside a path don't matter. |
| `root://host/a` | A relative path, which only a rule with one slash after the host matches. |
| `srm://host/srm/managerv2?SFN=/a` | `srm://host/a` |
| `davs://host/a%20b` | `/a b`. Escapes are decoded for HTTP, WebDAV and GridFTP. |
| Any other `%`, a `%2F`, a parameter that isn't ignored, a second `?`, a `#`, a user name, `.` or `..`, a final slash, or an address inside the path | Uninterpreted |

## What's proved
These hold once addresses have been mapped to paths:
- A copy is called lost exactly when both catalogs list it, and its site's listing doesn't.
- A stored file is called an orphan exactly when neither catalog lists it, and no uninterpreted address was counted against its site.
- A site that either catalog gives an uninterpreted address gets no deletion suggestions.
- A lost file's surviving copies are exactly the stored files that the later catalog gives it and a listing shows. Each counts once, however many addresses were mapped to it.
- Losses are in order of how many copies survive, so those with none come first.
- Every catalog row that's read becomes a copy at its site, or is kept as uninterpreted.

## What's only tested or checked
Splitting an address, interpreting it and mapping it to a path are only tested, and so is which other sites an uninterpreted address counts against. So are reading the files, the list of transfers, and printing the report. The tests compare the whole command with a simple model on generated grids. Python's split of each address is checked on every call: if the parts don't spell the address again, it's uninterpreted.

Everything is held in memory. Two catalogs of two million rows each took about a minute and 1.2 GB, or 2.2 GB with every file lost.
