// Words the findings, one to a line, and sums them up for each site.
import printf
import ./catalogs { Catalog }
import ./losses { Loss }
import ./paths { Place }
import ./snapshots { Replica, Snapshots }

// The report has them in this order.
pub table Kind  | label: Str      | needs_attention: Bool {
  lost          | "lost"          | true
  orphan        | "orphan"        | true
  unmatched     | "unmatched"     | true
  uninterpreted | "uninterpreted" | true
  in_transit    | "in-transit"    | false
}

// `subject` is a storage path, or an address that didn't lead to one.
pub data Finding { kind: Kind, site: Text, subject: Text, name: Text, detail: Text }

fn Finding.at(kind: Kind, place: Place, name: Str, detail: Str) -> Finding {
  Finding { kind, site: place.site, subject: Text(place.path), name, detail }
}

// A storage path has no control characters, so it's always printed exactly.
pub fn Finding.line(self) -> Text {
  fields: [Str; 5] = [@kind.label, @site, @subject, @name, @detail]
  fields.map(field => printf.replace_control_chars(field)).join("\t") + "\n"
}

pub fn each_finding<E>(snapshots: Snapshots, emit: fn(Finding) fails E) {
  for loss in losses.worst_first(snapshots) {
    emit(Finding.at(:lost, loss.replica.place, loss.replica.name, what_is_left(loss)))
  }

  for place in snapshots.orphans() { emit(Finding.at(:orphan, place, "-", "deletion suggested")) }
  for place in snapshots.unmatched() {
    emit(Finding.at(:unmatched, place, "-", "keep: an uninterpreted address may name it"))
  }

  each_uninterpreted(snapshots.before, "before", emit)
  each_uninterpreted(snapshots.after, "after", emit)
  for replica in snapshots.arriving() { emit(in_transit(replica, "arriving", snapshots)) }
  for replica in snapshots.leaving() { emit(in_transit(replica, "leaving", snapshots)) }
}

fn what_is_left(loss: Loss) -> Text {
  claim result.starts_with("no surviving copy") == loss.is_total()
  claim result.starts_with("no copy seen") == (loss.surviving.is_empty() and not loss.is_total())

  var parts = List<Text>()
  if not loss.surviving.is_empty() {
    parts.push(copies(loss.surviving, "surviving"))
  } else if loss.unchecked.is_empty() and not loss.has_uninterpreted_address {
    parts.push("no surviving copy")
  } else {
    parts.push("no copy seen")
  }

  if not loss.unchecked.is_empty() { parts.push(copies(loss.unchecked, "unchecked")) }
  if loss.has_uninterpreted_address { parts.push("it also has an uninterpreted address") }
  parts.join("; ")
}

fn copies(places: Set<Place>, adjective: Str) -> Text {
  claim result.starts_with(decimal_with_commas(places.size) + [' '])

  count = places.size.with_noun("{adjective} copy", "{adjective} copies")
  names = places.keys().sorted().map(place => "{place.site}:{place.path}")
  "{count}: {names.join(", ")}"
}

fn each_uninterpreted<E>(catalog: Catalog, which: Str, emit: fn(Finding) fails E) {
  for entry in catalog.uninterpreted {
    row = entry.row
    detail = "{which}, line {row.line_number}: {entry.problem.message()}"
    emit(Finding {
      kind: :uninterpreted,
      site: row.site,
      subject: row.address,
      name: row.name,
      detail,
    })
  }
}

fn in_transit(replica: Replica, direction: Str, snapshots: Snapshots) -> Finding {
  state = if snapshots.storage.files.has(replica.place) { "in" } else { "not in" }
  Finding.at(:in_transit, replica.place, replica.name, "{direction}, {state} the listing")
}

pub type Tally { counts: Map<(Text, Kind), Int> = Map() }

pub fn Tally.new() -> Tally { Tally {} }
pub fn Tally.add(edit self, finding: Finding) { @counts.increment((finding.site, finding.kind)) }
pub fn Tally.needs_attention(self) -> Bool { @counts.any(((_, kind), _) => kind.needs_attention) }

// Returns a line for each listed site.
pub fn Tally.summary(self, snapshots: Snapshots) -> List<Text> {
  snapshots.storage.listed_sites.keys().sorted().map(site => {
    counts = Kind.all.map(kind => "{@counts.get((site, kind)) else 0} {kind.label}").join(", ")
    note = if snapshots.is_doubted(site) {
      "; no deletions are suggested, since an uninterpreted address may be here"
    } else {
      ""
    }

    "{site}: {counts}{note}"
  })
}
