// Words the findings, one to a line, and sums them up for each site.
import io
import printf
import ./catalogs { Catalog, Uninterpreted }
import ./contents { Contents, mismatch }
import ./deletions { Deletion }
import ./losses { Loss }
import ./paths { Place }
import ./snapshots { Replica, Snapshots }
import ./strays { Unmatched }

// The report has them in this order, except that lost and damaged copies are ranked together.
pub table Kind  | label: Str      | needs_attention: Bool {
  lost          | "lost"          | true
  damaged       | "damaged"       | true
  orphan        | "orphan"        | true
  unmatched     | "unmatched"     | true
  uninterpreted | "uninterpreted" | true
  in_transit    | "in-transit"    | false
}

// `subject` is a storage path, or an address that didn't lead to one.
pub data Finding {
  kind: Kind,
  site: Text,
  subject: Text,
  name: Text,
  detail: Text,

  // The summary adds these up. A folder's line stands for all of its files, and their known sizes.
  count: Size = 1,
  orphan_bytes: i128? = none,
}

fn Finding.at(kind: Kind, place: Place, name: Str, detail: Str) -> Finding {
  Finding { kind, site: place.site, subject: Text(place.path), name, detail }
}

// A storage path has no control characters, so it's always printed exactly.
pub fn Finding.line(self) -> Text {
  fields: [Str; 5] = [@kind.label, @site, @subject, @name, @detail]
  fields.map(each => printf.replace_control_chars(each)).join("\t") + "\n"
}

// No name can forge a field or a line, so a line begins with "orphan" only if it's an orphan's.
pub proof fn Finding.has_five_fields(self) {
  claim @line().bytes
    == @kind.label.bytes
      + ['\t']
      + field(@site)
      + ['\t']
      + field(@subject)
      + ['\t']
      + field(@name)
      + ['\t']
      + field(@detail)
      + ['\n']
  claim @line().bytes.count_of('\t') == 4 and @line().bytes.count_of('\n') == 1
}

spec fn field(text: Str) -> [u8] { printf.replace_control_chars(text).bytes }

// All that the report says, in order. Only claims and tests call this, and `print` has to match it.
pub fn findings(snapshots: Snapshots, group_orphans: Bool) -> List<Finding> {
  spec worst = losses.worst_first(snapshots)
  spec suggested = deletions.suggested(strays.judge(snapshots), snapshots, group_orphans)

  // These are the rules. The claims of `deletions.suggested` say that it has just the orphans.
  claim have_the_losses(result, snapshots)
  claim have_the_deletions(result, suggested)
  claim have_the_uninterpreted(result, snapshots.before)
  claim have_the_uninterpreted(result, snapshots.after)

  // Each deletion has just one line, and those lines follow the losses.
  claim every at, each in result {
    (each.kind == :orphan) == (worst.size <= at < worst.size + suggested.size)
  }

  // The losses lead, in their proved order. The proof of `print` needs the rest of the order too.
  claim result
    == worst.map(lost_or_damaged)
      + suggested.map(each => orphan(each, snapshots))
      + strays.judge(snapshots).unmatched.map(unmatched)
      + snapshots.before.uninterpreted.map(entry => uninterpreted(entry, "before"))
      + snapshots.after.uninterpreted.map(entry => uninterpreted(entry, "after"))
      + snapshots.arriving().map(replica => in_transit(replica, "arriving", snapshots))
      + snapshots.leaving().map(replica => in_transit(replica, "leaving", snapshots))
      + snapshots.copies_that_are(:changing)
        .map(replica => in_transit(replica, "changing", snapshots))

  judged = strays.judge(snapshots)
  all = losses.worst_first(snapshots).map(lost_or_damaged)
    + deletions.suggested(judged, snapshots, group_orphans).map(each => orphan(each, snapshots))
    + judged.unmatched.map(unmatched)
    + snapshots.before.uninterpreted.map(entry => uninterpreted(entry, "before"))
    + snapshots.after.uninterpreted.map(entry => uninterpreted(entry, "after"))
    + snapshots.arriving().map(replica => in_transit(replica, "arriving", snapshots))
    + snapshots.leaving().map(replica => in_transit(replica, "leaving", snapshots))
    + snapshots.copies_that_are(:changing)
      .map(replica => in_transit(replica, "changing", snapshots))

  // These steps say where each line stands, which the prover is slow to find.
  prove every i, loss in worst { all[i] == lost_or_damaged(loss) }
  prove every i, deletion in suggested { all[worst.size + i].suggests(deletion) }
  prove every i in worst.size + suggested.size..all.size {
    all[i].kind is :unmatched | :uninterpreted | :in_transit
  }

  spec start = worst.size + suggested.size + judged.unmatched.size
  prove every i, entry in snapshots.before.uninterpreted {
    all[start + i] == uninterpreted(entry, "before")
  }

  prove every i, entry in snapshots.after.uninterpreted {
    all[start + snapshots.before.uninterpreted.size + i] == uninterpreted(entry, "after")
  }

  all
}

// They suggest each of these deletions, and no other.
spec fn have_the_deletions(all: [Finding], suggested: [Deletion]) -> Bool {
  (every deletion in suggested {
    any each in all { each.suggests(deletion) }
  })
    and every each in all {
      if each.kind == :orphan {
        any deletion in suggested { each.suggests(deletion) }
      }
    }
}

// They have each lost or damaged copy and no other, and give up on a file just when it's gone.
spec fn have_the_losses(all: [Finding], snapshots: Snapshots) -> Bool {
  (every replica: Replica {
    if snapshots.is_lost_or_damaged(replica) {
      any each in all { each.is_loss_of(replica, snapshots) }
    }
  })
    and every each in all {
      if each.kind is :lost | :damaged {
        (any replica: Replica { each.is_loss_of(replica, snapshots) })
          and each.detail.starts_with("no surviving copy") == losses.is_gone(each.name, snapshots)
      }
    }
}

spec fn have_the_uninterpreted(all: [Finding], catalog: Catalog) -> Bool {
  every entry in catalog.uninterpreted {
    any each in all {
      each.kind == :uninterpreted
        and each.subject == entry.row.address
        and each.name == entry.row.name
    }
  }
}

spec fn Finding.is_loss_of(self, replica: Replica, snapshots: Snapshots) -> Bool {
  @name == replica.name
    and ((snapshots.is_lost(replica) and @is_about(:lost, replica.place))
      or (snapshots.has_verdict(replica, :damaged) and @is_about(:damaged, replica.place)))
}

spec fn Finding.suggests(self, deletion: Deletion) -> Bool {
  @count == deletion.files().size and match deletion {
    :file(place) => @is_about(:orphan, place)
    :folder(place, _) =>
      @kind == :orphan and @site == place.site and @subject.bytes == Text(place.path).bytes + ['/']
  }
}

spec fn Finding.is_about(self, kind: Kind, place: Place) -> Bool {
  @kind == kind and @site == place.site and @subject == Text(place.path)
}

pub spec fn lines_of(all: [Finding]) -> [u8] { all.flat_map(finding => finding.line().bytes) }

// Each finding is worded as it's printed, since there may be millions.
pub fn print(snapshots: Snapshots, group_orphans: Bool) -> Tally {
  claim if succeeds { result.findings == findings(snapshots, group_orphans) }
  claim if succeeds { io.printed() == lines_of(result.findings) }

  var tally = Tally.new()
  print_each(losses.worst_first(snapshots), lost_or_damaged, edit tally)
  prove io.printed() == lines_of(tally.findings)
  judged = strays.judge(snapshots)
  print_each(
    deletions.suggested(judged, snapshots, group_orphans),
    each => orphan(each, snapshots),
    edit tally,
  )
  prove io.printed() == lines_of(tally.findings)
  print_each(judged.unmatched, unmatched, edit tally)
  prove io.printed() == lines_of(tally.findings)
  print_each(snapshots.before.uninterpreted, entry => uninterpreted(entry, "before"), edit tally)
  prove io.printed() == lines_of(tally.findings)
  print_each(snapshots.after.uninterpreted, entry => uninterpreted(entry, "after"), edit tally)
  prove io.printed() == lines_of(tally.findings)
  print_each(
    snapshots.arriving(),
    replica => in_transit(replica, "arriving", snapshots),
    edit tally,
  )
  prove io.printed() == lines_of(tally.findings)
  print_each(snapshots.leaving(), replica => in_transit(replica, "leaving", snapshots), edit tally)
  prove io.printed() == lines_of(tally.findings)
  print_each(
    snapshots.copies_that_are(:changing),
    replica => in_transit(replica, "changing", snapshots),
    edit tally,
  )
  prove io.printed() == lines_of(tally.findings)
  tally
}

fn print_each<T>(items: [T], word: fn(T) -> Finding, edit tally: Tally) {
  claim if succeeds { io.printed() == lines_of(items.map(word)) }
  claim if succeeds { tally.findings == old tally.findings + items.map(word) }

  io.with_stdout(
    add => for item in items {
      finding = word(item)
      tally.add(finding)
      add(finding.line())
    }
  )
}

fn lost_or_damaged(loss: Loss) -> Finding {
  claim result.is_about(if loss.damage is none { :lost } else { :damaged }, loss.replica.place)
  claim result.name == loss.replica.name
  claim result.detail.starts_with("no surviving copy") == loss.is_total()
  claim result.detail.starts_with("no copy seen")
    == (loss.surviving.is_empty() and not loss.is_total())

  Replica { place, name } = loss.replica
  left = what_is_left(loss)
  damage = loss.damage else return Finding.at(:lost, place, name, left)
  Finding.at(:damaged, place, name, left + what_is_wrong(damage.stored, damage.expected()))
}

fn what_is_wrong(stored: Contents, expected: Contents) -> Text {
  var notes = ""
  if mismatch(stored.size, expected.size) is some((found, wanted)) {
    notes.add("; size {found}, expected {wanted}")
  }

  if mismatch(stored.checksum, expected.checksum) is some((found, wanted)) {
    notes.add("; checksum {found.hex(8)}, expected {wanted.hex(8)}")
  }

  notes
}

fn orphan(deletion: Deletion, snapshots: Snapshots) -> Finding {
  claim result.suggests(deletion)

  match deletion {
    :file(place) => orphan_file(place, snapshots)
    :folder(place, files) => orphan_folder(place, files, snapshots)
  }
}

fn orphan_file(place: Place, snapshots: Snapshots) -> Finding {
  claim result.is_about(:orphan, place)

  orphan_bytes = listed_size(place, snapshots)
  note = if orphan_bytes is some(size) { "; size {size}" } else { "" }
  Finding { ..Finding.at(:orphan, place, "-", "deletion suggested{note}"), orphan_bytes }
}

fn orphan_folder(place: Place, files: [Place], snapshots: Snapshots) -> Finding {
  sizes = files.filter_map(file => listed_size(file, snapshots))
  total = sizes.sum()
  note = if sizes.size == files.size { "; size {total}" } else { "" }
  Finding {
    kind: :orphan,
    site: place.site,
    subject: "{place.path}/",
    name: "-",
    detail: "deletion suggested; whole folder, {files.size} files{note}",
    count: files.size,
    orphan_bytes: if sizes.is_empty() { none } else { total },
  }
}

fn listed_size(place: Place, snapshots: Snapshots) -> i128? {
  i128(try snapshots.storage.files.get(place)?.size)
}

fn unmatched(file: Unmatched) -> Finding {
  Finding.at(:unmatched, file.place, "-", "keep: {file.reason.message}")
}

fn what_is_left(loss: Loss) -> Text {
  claim result.starts_with("no surviving copy") == loss.is_total()
  claim result.starts_with("no copy seen") == (loss.surviving.is_empty() and not loss.is_total())

  var parts = List<Text>()
  if not loss.surviving.is_empty() {
    parts.push(copies(loss.surviving, "surviving"))
  } else if loss.unchecked.is_empty() and not loss.has_uninterpreted_address {
    parts.push("no surviving copy")
  } else {
    parts.push("no copy seen")
  }

  if not loss.unchecked.is_empty() { parts.push(copies(loss.unchecked, "unchecked")) }
  if loss.has_uninterpreted_address { parts.push("it also has an uninterpreted address") }
  parts.join("; ")
}

fn copies(places: Set<Place>, adjective: Str) -> Text {
  claim result.starts_with(decimal_with_commas(places.size) + [' '])

  count = places.size.with_noun("{adjective} copy", "{adjective} copies")
  names = places.keys().sorted().map(place => "{place.site}:{place.path}")
  "{count}: {names.join(", ")}"
}

fn uninterpreted(entry: Uninterpreted, which: Str) -> Finding {
  row = entry.row
  detail = "{which}, line {row.line_number}: {entry.problem.message()}"
  Finding { kind: :uninterpreted, site: row.site, subject: row.address, name: row.name, detail }
}

fn in_transit(replica: Replica, direction: Str, snapshots: Snapshots) -> Finding {
  state = if snapshots.storage.files.has(replica.place) { "in" } else { "not in" }
  Finding.at(:in_transit, replica.place, replica.name, "{direction}, {state} the listing")
}

pub type Tally {
  counts: Map<(Text, Kind), Int> = Map(),

  // Ten thousand of the largest sizes would overflow an Int.
  orphan_bytes: Map<Text, i128> = Map(),
  pub readonly findings: ProofOnly<List<Finding>> = proof_only([]),
}
  claim every each in @findings { @counts.has((each.site, each.kind)) }
  claim every key, _ in @counts {
    any each in @findings { each.kind == key.1 }
  }

fn Tally.new() -> Tally { Tally {} }

fn Tally.add(edit self, finding: Finding) {
  @counts.get_or_insert((finding.site, finding.kind), 0) += finding.count
  if finding.orphan_bytes is some(size) { @orphan_bytes.get_or_insert(finding.site, 0) += size }
  @findings = proof_only(@findings + [finding])
}

pub fn Tally.needs_attention(self) -> Bool {
  claim result == any each in @findings { each.kind != :in_transit }

  @counts.any(((_, kind), _) => kind.needs_attention)
}

// Returns a line for each listed site.
pub fn Tally.summary(self, snapshots: Snapshots) -> List<Text> {
  not_compared = snapshots.not_compared()
  doubted_sites = snapshots.doubted_sites()
  snapshots.storage.listed_sites.keys().sorted().map(site => {
    counts = Kind.all.map(kind => "{@counts.get((site, kind)) else 0} {kind.label}").join(", ")
    var line = "{site}: {counts}"
    if not_compared.get(site) is some(count) { line.add("; {count} not compared") }
    if @orphan_bytes.get(site) is some(total) { line.add("; known orphan bytes: {total}") }
    if doubted_sites.has(site) {
      line.add("; no deletions are suggested, since an uninterpreted address may be here")
    }

    line
  })
}
