// A slow and obvious model of SPEC.md. It starts from where each file really is and spells an
// address for it, so it never parses one, and it calls nothing of the program's.

// RAL and PPD share a host, and one of its doors. CERN's tape is nested in its disk's prefixes.
table Site | label: Str | host: Str      | is_listed: Bool | neighbor: Str {
  cern     | "CERN"     | "eos.example"  | true            | "DESY"
  desy     | "DESY"     | "desy.example" | false           | "RAL"
  ppd      | "PPD"      | "ral.example"  | true            | "RAL"
  ral      | "RAL"      | "ral.example"  | true            | "PPD"
}

table Rule  | site: Site | prefix: Str                          | folder: Str {
  cern_root | :cern      | "root://eos.example//eos/"           | "/eos"
  cern_dav  | :cern      | "davs://eos.example:8444/dav/"       | "/eos"
  cern_srm  | :cern      | "srm://srm.example/srm/v2?SFN=/eos/" | "/eos"
  tape_root | :cern      | "root://eos.example//eos/tape/"      | "/castor"
  tape_dav  | :cern      | "davs://eos.example:8444/dav/tape"   | "/castor/"
  tape_srm  | :cern      | "srm://srm.example/castor/"          | "/castor"
  desy_root | :desy      | "root://desy.example//store/"        | "/pnfs"
  ppd_root  | :ppd       | "root://ral.example//ceph2/"         | "/ceph2"
  ppd_ftp   | :ppd       | "gsiftp://ral.example:2812/"         | "/ceph2"
  ral_ftp   | :ral       | "gsiftp://ral.example/"              | "/ceph"
  ral_root  | :ral       | "root://ral.example//ceph/"          | "/ceph"
}

// There are few names and files, so that generated rows often overlap.
pub table Name | written: Str | printed: Str {
  a            | "a"          | "a"
  b            | "a é%41 "    | "a é%41 "
  c            | "c\x1b\r"    | "c\u{fffd}\u{fffd}"
}

pub table Folder | site: Site | path: Str {
  eos            | :cern      | "/eos"
  ceph           | :ral       | "/ceph"
  pnfs           | :desy      | "/pnfs"
  tape           | :cern      | "/castor"
  ceph2          | :ppd       | "/ceph2"
  beside_tape    | :cern      | "/eos/tape2"
}

// Each folder has two files. A careless reading of an address would take one for the other.
// The second may be a dataset, which a catalog lists as a file, and storage has only as a folder.
pub table Leaves | first: Str  | second: Str {
  plain          | "x"         | "y"
  letter_case    | "x"         | "X"
  escape         | "a b"       | "a%20b"
  plus           | "a b"       | "a+b"
  question_mark  | "x"         | "x?y"
  hash           | "x"         | "x#y"
  ampersand      | "x"         | "x&y"
  semicolon      | "x"         | "x;y"
  accent         | "\u{e9}"    | "e\u{301}"
  subfolder      | "d/x"       | "d%2Fx"
  dots           | ".x"        | "..x"
  blank          | "x"         | " x"
  punctuation    | "a:b@c=\\d" | "100%"
  dataset        | "d/e/x"     | "d"
  beside_dataset | "dx/y"      | "d"
}

pub data File { folder: Folder, is_second: Bool }

pub type Style =
  | plain
  | other_protocol
  | decorated
  | unclear
  | misfiled
  | garbled(Garbling, Filing)
  | nonsense

pub type Garbling = intact | bad_port | no_protocol | one_slash | proxied
pub type Filing = neighbor | own_site | unknown_site
pub type Timing = both | before | after

// Each value is printed in one way. A catalog writes it like that, and a listing in another way.
pub table Value | size: Str         | listed_size: Str  | checksum: Str | listed_checksum: Str {
  unknown       | "-"               | "-"               | "-"           | "-"
  zero          | "0"               | "000"             | "00000000"    | "0"
  large         | "999999999999999" | "999999999999999" | "00c0ffee"    | "C0FFEE"
}

pub data Values { size: Value = :unknown, checksum: Value = :unknown }

pub data Entry {
  name: Name,
  file: File,
  timing: Timing,
  style_before: Style,
  style_after: Style,
  values_before: Values = Values {},
  values_after: Values = Values {},
}

pub data Stored { file: File, values: Values = Values {} }

pub data World {
  entries: List<Entry>,
  stored: List<Stored>,
  leaves: Leaves,
  has_reversed_rules: Bool,
}

// Losses are rare in a generated world. This one also has each file in both catalogs, under
// addresses that can be interpreted, wherever an entry mentions it.
pub fn World.with_more_losses(self) -> World {
  settled = @entries.map(entry => {
    Entry { ..entry, timing: :both, style_before: :plain, style_after: :decorated }
  })

  World { ..self, entries: @entries + settled }
}

// Damage is rarer still. Here storage has most of those files, and the catalogs agree.
pub fn World.with_more_damage(self) -> World {
  agreed = @entries.map(entry => Entry { ..entry, values_after: entry.values_before })
  stored = @entries
    .filter(entry => entry.timing != :after)
    .map(entry => Stored { file: entry.file, values: entry.values_after })
  World { ..self, entries: agreed, stored: stored + @stored }.with_more_losses()
}

// With many entries, every site is soon in doubt. This shows just what one entry puts in doubt.
pub fn World.with_one_entry(self) -> World {
  World { ..self, entries: copy @entries.first_items(1), stored: @full_storage() }
}

// Returns a world where storage is full, and both catalogs have just these files, in one style.
pub fn World.of(files: [File], style: Style, leaves: Leaves) -> World {
  entries = files.map(file => Entry {
    name: :a,
    file,
    timing: :both,
    style_before: style,
    style_after: style,
  })

  world = World { entries, stored: [], leaves, has_reversed_rules: false }
  World { ..world, stored: world.full_storage() }
}

// Returns a world where one file has a lost copy, and a stored one that has these values.
pub fn World.of_values(before: Values, values: Values, after: Values) -> World {
  file = File { folder: :eos, is_second: false }
  var world = World.of([file, File { ..file, folder: :ceph }], :plain, :plain)
  world.entries[0].values_before = before
  world.entries[0].values_after = after
  World { ..world, stored: [Stored { file, values }] }
}

fn World.full_storage(self) -> List<Stored> { @files().map(file => Stored { file }) }

pub fn World.rules(self) -> Text {
  var rules = copy Rule.all[..]
  if @has_reversed_rules { rules.reverse() }
  sites = Site.all.map(site => {
    written = rules
      .filter(rule => rule.site == site)
      .map(rule => "\{\"prefix\": \"{rule.prefix}\", \"folder\": \"{rule.folder}\"}")
    "\"{site.label}\": \{\"ignored_parameters\": [\"svcClass\"], \"rules\": [{written.join(",")}]}"
  })

  "\{{sites.join(",")}}"
}

pub fn File.site(self) -> Str { @folder.site.label }

fn World.leaf(self, file: File) -> Str {
  if file.is_second { @leaves.second } else { @leaves.first }
}

pub fn World.path(self, file: File) -> Text { "{file.folder.path}/{@leaf(file)}" }

fn World.files(self) -> List<File> {
  Folder.all
    .flat_map(folder => [File { folder, is_second: false }, File { folder, is_second: true }])
    .sorted_by(file => (Text(file.site()), @path(file)))
}

table prefix(folder: Folder, style: Style) -> Str {
  :eos         | :other_protocol => "srm://srm.example:8443/srm/managerv2?SFN=/eos/"
  :eos         | :decorated      => "DAVS://EOS.example:8444//d%61v//"
  :eos         | :unclear        => "root://eos.example/eos/"
  :eos         | _               => "root://eos.example//eos/"
  :tape        | :other_protocol => "srm://srm.example/srm/v2?svcClass=t0&SFN=/castor/"
  :tape        | :decorated      => "davs://eos.example:8444/dav//t%61pe/"
  :tape        | :unclear        => "root://eos.example//eos/./tape/"
  :tape        | _               => "root://eos.example//eos/tape/"
  :beside_tape | :other_protocol => "srm://srm.example/eos/tape2/"
  :beside_tape | :decorated      => "davs://eos.example.:8444/dav/tape2/"
  :beside_tape | :unclear        => "davs://eos.example:8444/dav/tape2%2F"
  :beside_tape | _               => "root://eos.example//eos/tape2/"
  :pnfs        | :decorated      => "root://desy.example.:1094///store/"
  :pnfs        | :unclear        => "root://desy.example//store/?name="
  :pnfs        | _               => "root://desy.example//store/"
  :ceph        | :other_protocol => "root://ral.example//ceph/"
  :ceph        | :decorated      => "gsiftp://ral.example:2811//"
  :ceph        | :unclear        => "gsiftp://ral.example/sub/../"
  :ceph        | _               => "gsiftp://ral.example/"
  :ceph2       | :decorated      => "gsiftp://RAL.example:2812//"
  :ceph2       | :unclear        => "root://user@ral.example//ceph2/"
  :ceph2       | _               => "root://ral.example//ceph2/"
}

data Line { name: Name, file: File, leaf: Text, style: Style, values: Values }

fn Line.prefix(self) -> Str { prefix(@file.folder, @style) }

fn Line.has_escapes(self) -> Bool {
  @prefix().lower_ascii().starts_with("davs:") or @prefix().starts_with("gsiftp:")
}

fn Line.garbling(self) -> Garbling {
  if @style is :garbled(garbling, _) { garbling } else { :intact }
}

fn Line.address(self) -> Text {
  names =
    @leaf.split('/').map(name => if @has_escapes() { name.percent_encode() } else { Text(name) })
  address = @prefix() + names.join("/")
  match @garbling() {
    _ if @style == :nonsense => "n/a"
    _ if @style == :decorated => "{address}?svcClass=t0"
    :intact => address
    :bad_port => address.replace(".example", ".example:x")
    :no_protocol => address.cut_text("://").1 else panic("each prefix has a protocol")
    :one_slash => address.replace("://", ":/")
    :proxied => "root://proxy.example//{address}"
  }
}

// A misfiled line names a site that its file isn't at.
fn Line.named_site(self) -> Str {
  match @style {
    :misfiled => if @file.site() == "DESY" { "RAL" } else { "DESY" }
    :garbled(_, :neighbor) => @file.folder.site.neighbor
    :garbled(_, :unknown_site) => "FNAL"
    else => @file.site()
  }
}

// A protocol with no escapes has no safe way to write some characters.
fn Line.is_understood(self) -> Bool {
  reserved = if @prefix().has('?') { "%?#&" } else { "%?#" }
  @style is not :unclear | :nonsense
    and @garbling() == :intact
    and @named_site() == @file.site()
    and (@has_escapes() or not reserved.bytes.any(byte => @leaf.bytes.has(byte)))
}

fn Line.doubts(self, site: Site) -> Bool {
  has_host = @style != :nonsense and site.host == @file.folder.site.host
  is_anywhere = @named_site() == "FNAL" and @garbling() != :intact
  not @is_understood() and (@named_site() == site.label or has_host or is_anywhere)
}

fn World.lines(self, timing: Timing) -> List<Line> {
  @entries.filter(entry => entry.timing == :both or entry.timing == timing).map(entry => {
    style = if timing == :before { entry.style_before } else { entry.style_after }
    values = if timing == :before { entry.values_before } else { entry.values_after }
    Line { name: entry.name, file: entry.file, leaf: @leaf(entry.file), style, values }
  })
}

fn first_known(all: [Values]) -> Values {
  Values {
    size: all.first_where(each => each.size != :unknown)?.size else :unknown,
    checksum: all.first_where(each => each.checksum != :unknown)?.checksum else :unknown,
  }
}

fn Values.shared_with(self, other: Values) -> Values {
  Values {
    size: if @size == other.size { @size } else { :unknown },
    checksum: if @checksum == other.checksum { @checksum } else { :unknown },
  }
}

fn World.cataloged_values(self, timing: Timing, name: Name, file: File) -> Values {
  own = @lines(timing)
    .filter(line => line.name == name and line.file == file and line.is_understood())
  first_known(own.map(line => line.values))
}

fn World.listed_values(self, file: File) -> Values {
  first_known(@stored.filter(each => each.file == file).map(each => each.values))
}

// Lines that disagree are refused, so a line leaves out a value that an earlier one contradicts.
// An input that knows no value doesn't have the two fields.
pub fn World.catalog(self, timing: Timing) -> Text {
  lines = @lines(timing)
  has_values = lines.any(line => line.values != Values {})
  var text = ""
  for line in lines {
    pooled = @cataloged_values(timing, line.name, line.file)
    values = if line.is_understood() { line.values.shared_with(pooled) } else { line.values }
    text.add("{line.name.written}\t{line.named_site()}\t{line.address()}")
    text.add(if has_values { "\t{values.size.size}\t{values.checksum.checksum}\n" } else { "\n" })
  }

  text
}

fn World.is_below(self, file: File, other: File) -> Bool {
  file.site() == other.site() and @path(file).starts_with("{@path(other)}/")
}

fn World.is_dataset(self, file: File) -> Bool { @is_below(File { ..file, is_second: false }, file) }

fn World.stored_at(self, site: Str) -> List<Stored> {
  @stored.filter(each => each.file.site() == site and not @is_dataset(each.file))
}

pub fn World.listing(self, site: Str) -> Text {
  stored = @stored_at(site)
  has_values = stored.any(each => each.values != Values {})
  var text = ""
  for each in stored {
    Values { size, checksum } = each.values.shared_with(@listed_values(each.file))
    text.add(@path(each.file))
    text.add(if has_values { "\t{size.listed_size}\t{checksum.listed_checksum}\n" } else { "\n" })
  }

  text
}

// Returns the listed sites that a catalog or a listing has nothing for.
pub fn World.empty_sites(self) -> List<Text> {
  Site.all.filter(site => site.is_listed).map(site => Text(site.label)).filter(site => {
    not @lines(:before).any(line => line.named_site() == site)
      or not @lines(:after).any(line => line.named_site() == site)
      or @stored_at(site).is_empty()
  })
}

fn World.lists(self, timing: Timing, name: Name, file: File) -> Bool {
  @lines(timing).any(line => line.name == name and line.file == file and line.is_understood())
}

fn World.is_seen(self, file: File) -> Bool {
  file.folder.site.is_listed and @stored.any(each => each.file == file) and not @is_dataset(file)
}

fn World.is_lost(self, name: Name, file: File) -> Bool {
  file.folder.site.is_listed
    and not @is_seen(file)
    and @lists(:before, name, file)
    and @lists(:after, name, file)
}

fn World.has_lost_name(self, file: File) -> Bool {
  @files().any(
    other => other.site() == file.site()
      and @path(other).split('/').last() == @path(file).split('/').last()
      and Name.all.any(name => @is_lost(name, other))
  )
}

fn World.is_in_all_three(self, name: Name, file: File) -> Bool {
  @is_seen(file) and @lists(:before, name, file) and @lists(:after, name, file)
}

// A copy's size, or else its checksum, in each of the three inputs.
data Trio { before: Value, listed: Value, after: Value }

fn differ(a: Value, b: Value) -> Bool { a != b and a != :unknown and b != :unknown }
fn Trio.is_known(self) -> Bool { not [@before, @listed, @after].has(:unknown) }
fn Trio.shows_damage(self) -> Bool { @is_known() and @before == @after and @listed != @after }

fn World.trios(self, name: Name, file: File) -> [Trio; 2] {
  before = @cataloged_values(:before, name, file)
  listed = @listed_values(file)
  after = @cataloged_values(:after, name, file)
  [
    Trio { before: before.size, listed: listed.size, after: after.size },
    Trio { before: before.checksum, listed: listed.checksum, after: after.checksum },
  ]
}

fn World.is_damaged(self, name: Name, file: File) -> Bool {
  @is_in_all_three(name, file)
    and @trios(name, file).all(trio => not differ(trio.before, trio.after))
    and @trios(name, file).any(trio => trio.shows_damage())
}

fn World.is_changing(self, name: Name, file: File) -> Bool {
  @is_in_all_three(name, file) and not @is_damaged(name, file) and @trios(name, file).any(trio => {
    values = [trio.before, trio.listed, trio.after]
    values.has(:zero) and values.has(:large)
  })
}

fn World.is_not_compared(self, name: Name, file: File) -> Bool {
  @is_in_all_three(name, file) and not @trios(name, file).any(trio => trio.is_known())
}

fn World.is_bad(self, name: Name, file: File) -> Bool {
  @is_lost(name, file) or @is_damaged(name, file)
}

fn World.faults(self, name: Name, file: File) -> List<Text> {
  if not @is_damaged(name, file) { return [] }
  [size, sum] = @trios(name, file)
  var faults = List<Text>()
  if size.shows_damage() {
    faults.push("size {size.listed.size}, expected {size.after.size}")
  }

  if sum.shows_damage() {
    faults.push("checksum {sum.listed.checksum}, expected {sum.after.checksum}")
  }

  faults
}

fn World.is_doubted(self, site: Site) -> Bool {
  (@lines(:before) + @lines(:after)).any(line => line.doubts(site))
}

fn World.copies(self, files: [File], adjective: Str) -> List<Text> {
  if files.is_empty() { return [] }
  places = files.map(file => "{file.site()}:{@path(file)}").join(", ")
  ["{files.size} {adjective} {if files.size == 1 { "copy" } else { "copies" }}: {places}"]
}

fn World.losses(self) -> List<Text> {
  var losses = List<((Int, Int, Bool), Text)>()
  for name in Name.all {
    others = @files().filter(file => @lists(:after, name, file) and not @is_bad(name, file))
    unchecked = others.filter(file => {
      not @is_seen(file) or @trios(name, file).any(trio => differ(trio.listed, trio.after))
    })

    seen = others.filter(file => not unchecked.has(file))
    is_unclear = @lines(:after).any(line => line.name == name and not line.is_understood())

    var notes = @copies(seen, "surviving") + @copies(unchecked, "unchecked")
    if is_unclear { notes.push("it also has an uninterpreted address") }
    if seen.is_empty() {
      notes.insert(0, if notes.is_empty() { "no surviving copy" } else { "no copy seen" })
    }

    for file in @files().filter(file => @is_bad(name, file)) {
      kind = if @is_lost(name, file) { "lost" } else { "damaged" }
      details = (notes + @faults(name, file)).join("; ")
      line = "{kind}\t{file.site()}\t{@path(file)}\t{name.printed}\t{details}"
      losses.push(((seen.size, unchecked.size, is_unclear), line))
    }
  }

  losses.sorted_by(loss => loss.0).map(loss => loss.1)
}

fn World.uninterpreted(self, timing: Timing) -> List<Text> {
  var found = List<Text>()
  for index, line in @lines(timing) {
    if line.is_understood() { continue }
    source = "{timing.name}, line {index + 1}"
    found.push(
      "uninterpreted\t{line.named_site()}\t{line.address()}\t{line.name.printed}\t{source}"
    )
  }

  found
}

fn World.is_in(self, file: File, site: Str, folder: Str) -> Bool {
  file.site() == site and @path(file).starts_with(folder)
}

// The folder's path ends with a slash.
fn World.can_group(self, site: Str, folder: Str, orphans: [File]) -> Bool {
  listed = @files().filter(file => @is_seen(file) and @is_in(file, site, folder))
  lines = (@lines(:before) + @lines(:after)).filter(line => line.is_understood())
  listed.size >= 2
    and listed.all(file => orphans.has(file))
    and not lines.any(line => @is_in(line.file, site, folder))
    and not Rule.all.any(rule => rule.site.label == site and "{rule.folder}/".starts_with(folder))
}

fn World.orphan_line(self, file: File, orphans: [File], is_grouped: Bool) -> Text {
  (site, path) = (file.site(), @path(file))
  for at, byte in path.bytes {
    if is_grouped and byte == '/' and @can_group(site, path[..at + 1], orphans) {
      folder = path[..at + 1]
      below = orphans.filter(each => @is_in(each, site, folder))
      sizes = below.filter_map(each => @listed_values(each).size.size.to_int())
      note = if sizes.size == below.size { "; size {sizes.sum()}" } else { "" }
      return "orphan\t{site}\t{folder}\t-\tdeletion suggested; whole folder, {below.size} files{note}"
    }
  }

  value = @listed_values(file).size
  note = if value == :unknown { "" } else { "; size {value.size}" }
  "orphan\t{site}\t{path}\t-\tdeletion suggested{note}"
}

// Returns the report's lines, without the reasons why addresses are uninterpreted.
pub fn World.findings(self, is_grouped: Bool = false) -> List<Text> {
  lines = @lines(:before) + @lines(:after)
  var orphans = List<File>()
  var unmatched = List<Text>()
  var arriving = List<Text>()
  var leaving = List<Text>()
  var changing = List<Text>()
  for file in @files().filter(file => file.folder.site.is_listed) {
    place = "{file.site()}\t{@path(file)}"
    if @is_seen(file) and not lines.any(line => line.file == file and line.is_understood()) {
      if @is_doubted(file.folder.site) {
        unmatched.push("unmatched\t{place}\t-\tkeep: an uninterpreted address may name it")
      } else if lines.any(line => @is_below(file, line.file) and line.is_understood()) {
        unmatched.push("unmatched\t{place}\t-\tkeep: a catalog lists a folder above it")
      } else if @has_lost_name(file) {
        unmatched.push("unmatched\t{place}\t-\tkeep: a lost copy has the same file name")
      } else {
        orphans.push(file)
      }
    }

    state = if @is_seen(file) { "in the listing" } else { "not in the listing" }
    for name in Name.all {
      match (@lists(:before, name, file), @lists(:after, name, file)) {
        (false, true) => arriving.push("in-transit\t{place}\t{name.printed}\tarriving, {state}")
        (true, false) => leaving.push("in-transit\t{place}\t{name.printed}\tleaving, {state}")
        _ if @is_changing(name, file) =>
          changing.push("in-transit\t{place}\t{name.printed}\tchanging, in the listing")
        else => {}
      }
    }
  }

  uninterpreted = @uninterpreted(:before) + @uninterpreted(:after)
  deletions = Set.of(orphans.map(file => @orphan_line(file, orphans, is_grouped))).keys()
  @losses() + deletions + unmatched + uninterpreted + arriving + leaving + changing
}

pub fn World.summary(self) -> Text {
  findings = @findings()
  lines = Site.all.filter(site => site.is_listed).map(site => {
    counts = ["lost", "damaged", "orphan", "unmatched", "uninterpreted", "in-transit"].map(kind => {
      "{findings.count(line => line.starts_with("{kind}\t{site.label}\t"))} {kind}"
    })

    files = @files().filter(file => file.folder.site == site)
    not_compared = files.sum(file => Name.all.count(name => @is_not_compared(name, file)))
    orphan_sizes = files
      .filter(
        file => findings.any(line => line.starts_with("orphan\t{site.label}\t{@path(file)}\t"))
      )
      .filter_map(file => @listed_values(file).size.size.to_int())

    var parts: List<Text> = [counts.join(", ")]
    if not_compared > 0 { parts.push("{not_compared} not compared") }
    if not orphan_sizes.is_empty() { parts.push("known orphan bytes: {orphan_sizes.sum()}") }
    if @is_doubted(site) {
      parts.push("no deletions are suggested, since an uninterpreted address may be here")
    }

    "{site.label}: {parts.join("; ")}\n"
  })

  lines.join("")
}
