// No file's paths may stand for two sites.
import file_details
import server/scenarios { CommandResult, main_host, write_file }
import ../main { nothing_for, refusal, run_listings, with_tool, write_catalogs }

// Each site keeps its files in /data, and both catalogs give it a copy of x.
fn write_twin_sites(names: [Text]) {
  sites = names.map(
    name => "\"{name}\": \{\"rules\": [\{\"prefix\": \"root://{name}//\", \"folder\": \"/data\"}]}"
  )
  write_file("rules", "\{{sites.join(",")}}")
  rows = names.map(name => "x\t{name}\troot://{name}//x")
  write_catalogs(rows, rows)
}

fn same_listing(file: Str, site: Str, other: Str) -> CommandResult {
  refusal("{file}: {site} and {other} have the same listing")
}

// Each name leads to a file. The files a and b have equal contents, and blank has no path.
table Alias  | text: Str | file: Str {
  plain      | "a"       | "a"
  dotted     | "./a"     | "a"
  symlink    | "soft"    | "a"
  hard_link  | "hard"    | "a"
  equal      | "b"       | "b"
  blank      | "blank"   | "blank"
  blank_link | "void"    | "blank"
}

type Twin = north | south | west

test "one listing doesn't pass for two sites" with scenarios {
  with_tool(() => {
    write_twin_sites(["A", "B"])
    write_file("a", "/data/x\n")
    expect run_listings(["A=a", "B=./a"]) == same_listing("a", "A", "B")
  })
}

test "equal listings, a repeated one and a shared empty one are accepted" with scenarios {
  with_tool(() => {
    write_twin_sites(["A", "B", "C", "D"])
    write_file("a", "/data/x\n")
    write_file("b", "/data/x\n")
    write_file("none", "")
    run = run_listings(["A=a", "A=a", "B=b", "C=none", "D=none"], ["C", "D"])
    expect run.stdout
      == "lost\tC\t/data/x\tx\t2 surviving copies: A:/data/x, B:/data/x\n"
        + "lost\tD\t/data/x\tx\t2 surviving copies: A:/data/x, B:/data/x\n"
    expect run.stderr.contains("C: 1 lost") and run.exit_code == 1
    expect run_listings(["C=none", "D=none"], ["C"]) == nothing_for("D", "none", "path")
  })
}

test "there's a report just when no file's paths stand for two sites" (
  first: (Twin, Alias),
  others: List<(Twin, Alias)>,
) with scenarios {
  given = [first] + others.first_items(each(1, 2, 5))
  refusals = given.flat_map(
    ((site, alias)) => given
      .filter(
        ((other, name)) => other != site and name.file == alias.file and alias.file != "blank"
      )
      .map(((other, _)) => same_listing(alias.text, site.name, other.name))
  )

  with_tool(() => {
    write_twin_sites(Twin.all.map(site => Text(site.name)))
    write_file("a", "\n/data/x\n")
    write_file("b", "\n/data/x\n")
    write_file("blank", "\u{feff}\n\r\n")
    main_host().edit_disk(disk => {
      with Fs, Disk, FileInfo, FileControl = edit disk {
        file_details.make_symlink("a", "soft")
        file_details.make_hard_link("a", "hard")
        file_details.make_symlink("blank", "void")
      }
    })

    run = run_listings(
      given.map(((site, alias)) => "{site.name}={alias.text}"),
      given.map(((site, _)) => Text(site.name)),
    )
    if refusals.is_empty() {
      has_loss = given.any(
        ((site, _)) => given.all(((other, name)) => other != site or name.file == "blank")
      )
      expect run.exit_code == if has_loss { 1 } else { 0 }
    } else {
      expect refusals.has(run)
    }
  })
}

test "a shared listing is named as that, even if its paths suit only one of the sites"
    with scenarios {
  with_tool(() => {
    expect run_listings(["CERN=cern", "RAL=cern"]) == same_listing("cern", "CERN", "RAL")
    expect run_listings(["RAL=cern", "CERN=cern"]) == same_listing("cern", "RAL", "CERN")
  })
}
