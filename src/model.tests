// A slow and obvious model of SPEC.md. It starts from where each file really is and spells an
// address for it, so it never parses one, and it calls nothing of the program's.

// There are few of each, so that generated rows often overlap. DESY is never listed.
pub type Name = a | b | c
pub type Style = plain | other_protocol | decorated | unclear | misfiled
pub type Timing = both | before | after

pub table File | site: Str | path: Str | leaf: Str {
  cern_x       | "CERN"    | "/eos/x"  | "x"
  cern_y       | "CERN"    | "/eos/y"  | "y"
  desy_x       | "DESY"    | "/pnfs/x" | "x"
  ral_x        | "RAL"     | "/ceph/x" | "x"
  ral_y        | "RAL"     | "/ceph/y" | "y"
}

pub data Entry { name: Name, file: File, timing: Timing, style_before: Style, style_after: Style }
pub data World { entries: List<Entry>, stored: List<File> }

// Losses are rare in a generated world. This one also has each file in both catalogs, under
// addresses that can be interpreted, wherever an entry mentions it.
pub fn World.with_more_losses(self) -> World {
  settled = @entries.map(entry => {
    Entry { ..entry, timing: :both, style_before: :plain, style_after: :decorated }
  })

  World { entries: @entries + settled, stored: @stored }
}

data Line { name: Name, file: File, style: Style }

table prefix(site: Str, style: Style) -> Str {
  "CERN" | :other_protocol => "srm://srm.example:8443/srm/managerv2?SFN=/eos/"
  "CERN" | :decorated      => "DAVS://EOS.example:8444//d%61v//"
  "CERN" | :unclear        => "root://eos.example/eos/"
  "CERN" | _               => "root://eos.example//eos/"
  "DESY" | :decorated      => "root://desy.example.:1094///store/"
  "DESY" | :unclear        => "root://desy.example//store/?name="
  "DESY" | _               => "root://desy.example//store/"
  _      | :decorated      => "gsiftp://ral.example:2811//"
  _      | :unclear        => "gsiftp://ral.example/sub/../"
  _      | _               => "gsiftp://ral.example/"
}

fn Line.is_understood(self) -> Bool { @style is not :unclear | :misfiled }
fn Line.address(self) -> Text { "{prefix(@file.site, @style)}{@file.leaf}" }

// A misfiled line names a site that its file isn't at.
fn Line.named_site(self) -> Str {
  if @style != :misfiled { @file.site } else if @file.site == "DESY" { "RAL" } else { "DESY" }
}

fn World.lines(self, timing: Timing) -> List<Line> {
  @entries.filter(entry => entry.timing == :both or entry.timing == timing).map(entry => {
    style = if timing == :before { entry.style_before } else { entry.style_after }
    Line { name: entry.name, file: entry.file, style }
  })
}

pub fn World.catalog(self, timing: Timing) -> Text {
  @lines(timing).map(line => "{line.name.name}\t{line.named_site()}\t{line.address()}\n").join("")
}

pub fn World.listing(self, site: Str) -> Text {
  @stored.filter(file => file.site == site).map(file => "{file.path}\n").join("")
}

fn World.lists(self, timing: Timing, name: Name, file: File) -> Bool {
  @lines(timing).any(line => line.is_understood() and line.name == name and line.file == file)
}

fn World.is_seen(self, file: File) -> Bool { file.site != "DESY" and @stored.has(file) }

fn World.is_lost(self, name: Name, file: File) -> Bool {
  file.site != "DESY"
    and not @is_seen(file)
    and @lists(:before, name, file)
    and @lists(:after, name, file)
}

fn copies(files: [File], adjective: Str) -> List<Text> {
  if files.is_empty() { return [] }
  places = files.map(file => "{file.site}:{file.path}").join(", ")
  ["{files.size} {adjective} {if files.size == 1 { "copy" } else { "copies" }}: {places}"]
}

fn World.losses(self) -> List<Text> {
  var losses = List<((Int, Int, Bool), Text)>()
  for name in Name.all {
    others = File.all.filter(file => @lists(:after, name, file) and not @is_lost(name, file))
    seen = others.filter(file => @is_seen(file))
    unchecked = others.filter(file => not @is_seen(file))
    is_unclear = @lines(:after).any(line => line.name == name and not line.is_understood())

    var notes = copies(seen, "surviving") + copies(unchecked, "unchecked")
    if is_unclear { notes.push("it also has an uninterpreted address") }
    if seen.is_empty() {
      notes.insert(0, if notes.is_empty() { "no surviving copy" } else { "no copy seen" })
    }

    for file in File.all.filter(file => @is_lost(name, file)) {
      line = "lost\t{file.site}\t{file.path}\t{name.name}\t{notes.join("; ")}"
      losses.push(((seen.size, unchecked.size, is_unclear), line))
    }
  }

  losses.sorted_by(loss => loss.0).map(loss => loss.1)
}

// Returns the report's lines, without those for uninterpreted addresses.
pub fn World.findings(self) -> List<Text> {
  lines = @lines(:before) + @lines(:after)
  var orphans = List<Text>()
  var unmatched = List<Text>()
  var arriving = List<Text>()
  var leaving = List<Text>()
  for file in File.all.filter(file => file.site != "DESY") {
    place = "{file.site}\t{file.path}"
    if @is_seen(file) and not lines.any(line => line.is_understood() and line.file == file) {
      is_doubted = lines.any(line => {
        not line.is_understood() and (line.file.site == file.site or line.named_site() == file.site)
      })

      if is_doubted {
        unmatched.push("unmatched\t{place}\t-\tkeep: an uninterpreted address may name it")
      } else {
        orphans.push("orphan\t{place}\t-\tdeletion suggested")
      }
    }

    state = if @is_seen(file) { "in the listing" } else { "not in the listing" }
    for name in Name.all {
      match (@lists(:before, name, file), @lists(:after, name, file)) {
        (false, true) => arriving.push("in-transit\t{place}\t{name.name}\tarriving, {state}")
        (true, false) => leaving.push("in-transit\t{place}\t{name.name}\tleaving, {state}")
        else => {}
      }
    }
  }

  @losses() + orphans + unmatched + arriving + leaving
}

pub fn World.uninterpreted_addresses(self) -> List<Text> {
  (@lines(:before) + @lines(:after))
    .filter(line => not line.is_understood())
    .map(line => line.address())
}
