// One snapshot of the file catalog, with its addresses mapped to places.
import ./addresses { Problem }
import ./contents { Contents, Value, are_values }
import ./paths { Place }
import ./sites { Sites }
import ./urls { Parts, Urls }

pub data Row { line_number: Int, name: Text, site: Text, address: Text, contents: Contents }
pub data Uninterpreted { row: Row, problem: Problem }

pub data BadRow { message: Text }

// This line contradicts an earlier row for the same logical file and stored file.
pub data Conflict { line_number: Int, place: Place }

pub fn Row.parse(line_number: Int, line: Str) -> Row {
  claim succeeds
    == (line.parts('\t') is [name, site, ..]
      and not name.is_empty()
      and not site.is_empty()
      and (line.parts('\t').size == 3
        or (line.parts('\t') is [_, _, _, size, checksum] and are_values(size, checksum))))
  claim if succeeds {
    line.parts('\t')[..3] == [result.name.bytes, result.site.bytes, result.address.bytes]
      and result.line_number == line_number
      and if line.parts('\t') is [_, _, _, size, checksum] {
        result.contents.is_written_as(size, checksum)
      } else {
        result.contents == Contents {}
      }
  }

  fields = line.split('\t').list()
  if fields.size < 3 or fields[0].is_empty() or fields[1].is_empty() {
    fail BadRow { message: "expected a name, a site and an address, with tabs between" }
  }

  given = match fields[3..] {
    [] => Contents {}
    [size, checksum] => Contents.parse(size, checksum) catch bad {
      fail BadRow { message: bad.message }
    }
    else => fail BadRow { message: "expected a size and a checksum after the address, or nothing" }
  }

  Row { line_number, name: fields[0], site: fields[1], address: fields[2], contents: given }
}

pub type Catalog {
  // A place has several names if the catalog gives one stored file to several logical files.
  // Each has the values of its own rows.
  pub readonly names: Map<Place, Map<Text, Contents>> = Map(),
  pub readonly uninterpreted: List<Uninterpreted> = [],

  // The sites where an uninterpreted address may have its file.
  pub readonly doubted_sites: Set<Text> = Set(),
}
  claim every each in @uninterpreted { @doubted_sites.has(each.row.site) }

  // A place is here only if a file has it.
  claim every _, files in @names { not files.is_empty() }

pub fn Catalog.new() -> Catalog { Catalog {} }

pub fn Catalog.lists(self, name: Text, place: Place) -> Bool {
  @names.get(place) is some(names) and names.has(name)
}

// Returns none if the catalog doesn't list this copy.
pub fn Catalog.contents_of(self, name: Text, place: Place) -> Contents? {
  names = try @names.get(place)
  try names.get(name)
}

pub spec fn Catalog.states(self, name: Text, place: Place, value: Value) -> Bool {
  @names.get(place) is some(names) and names.get(name) is some(known) and known.has(value)
}

pub fn Catalog.has_values(self) -> Bool {
  @names.any((_, names) => names.any((_, known) => known != Contents {}))
}

pub fn Catalog.has_file_at(self, place: Place) -> Bool {
  claim result == any name: Text { @lists(name, place) }

  @names.has(place)
}

// A row counts for the site that it names, wherever its address leads.
pub spec fn Catalog.has_row_for(self, site: Text) -> Bool {
  (any place, _ in @names { place.site == site })
    or (any each in @uninterpreted { each.row.site == site })
}

pub fn Catalog.named_sites(self) -> Set<Text> {
  claim every site: Text { result.has(site) == @has_row_for(site) }

  var named = Set.of(@uninterpreted.map(each => each.row.site))
  for place, _ in @names {
    invariant every site: Text {
      named.has(site)
        == ((any done, _ in @names { done.site == site and not _rest.has(done) })
          or (any each in @uninterpreted { each.row.site == site }))
    }

    named.add(place.site)
  }

  named
}

// Returns where each of these files has its copies. A file with none has no entry.
pub fn Catalog.places_of(self, wanted: Set<Text>) -> Map<Text, Set<Place>> {
  claim every name: Text, place: Place {
    holds(result, name, place) == (wanted.has(name) and @lists(name, place))
  }

  var places = Map<Text, Set<Place>>()
  for place, names in @names {
    invariant every name: Text, other: Place {
      holds(places, name, other)
        == (wanted.has(name) and @lists(name, other) and not _rest.has(other))
    }

    spec earlier = places
    for name, _ in names {
      invariant every each: Text, other: Place {
        holds(places, each, other)
          == (holds(earlier, each, other)
            or (other == place and wanted.has(each) and names.has(each) and not _rest.has(each)))
      }

      if wanted.has(name) { places.get_or_insert(name, Set()).add(place) }
    }
  }

  places
}

spec fn holds(places: Map<Text, Set<Place>>, name: Text, place: Place) -> Bool {
  places.get(name) is some(set) and set.has(place)
}

// Takes many rows at once, since each call to Python has a cost.
pub fn Catalog.add_rows(edit self, rows: [Row], sites: Sites) {
  // This is the rule: the catalog gains just what these rows mean, given Python's split of each
  // one's address.
  claim if succeeds {
    any Urls.split(asked) returned splits {
      asked == rows.map(row => row.address) and @extends(old self, rows, splits, sites)
    }
  }

  // The rule is about one batch. The rest restate it for one row or one site, which is the form
  // that the proof of `read_catalog` can carry from each batch to the next.
  claim if succeeds {
    any Urls.split(asked) returned splits {
      asked == rows.map(row => row.address)
        and splits.size == rows.size
        and every i, row in rows { @reflects(row, splits[i], sites) }
    }
  }

  claim if succeeds {
    every row: Row, split: Parts? {
      if (old self).reflects(row, split, sites) { @reflects(row, split, sites) }
    }
  }

  claim if succeeds {
    every site: Text {
      @has_row_for(site) == ((old self).has_row_for(site) or any row in rows { row.site == site })
    }
  }

  splits = Urls.split(rows.map(row => row.address))
  @add_split_rows(rows, splits, sites)
}

// Its claims are only steps toward those of `add_rows`.
fn Catalog.add_split_rows(edit self, rows: [Row], splits: [Parts?], sites: Sites) {
  require splits.size == rows.size
  claim if succeeds { @extends(old self, rows, splits, sites) }
  claim if succeeds {
    every i, row in rows { @reflects(row, splits[i], sites) }
  }

  claim if succeeds {
    every site: Text {
      @has_row_for(site) == ((old self).has_row_for(site) or any row in rows { row.site == site })
    }
  }

  for index, row in rows { @add_row(row, splits[index], sites) }
}

// Its copies, values, uninterpreted rows and doubted sites are exactly the earlier catalog's and
// these rows'.
pub spec fn Catalog.extends(
  self,
  earlier: Catalog,
  rows: [Row],
  splits: [Parts?],
  sites: Sites,
) -> Bool {
  rows.size <= splits.size
    and (every name: Text, place: Place {
      @lists(name, place)
        == (earlier.lists(name, place)
          or any i, row in rows { row.gives(name, place, splits[i], sites) })
    })
    and (every name: Text, place: Place, value: Value {
      @states(name, place, value)
        == (earlier.states(name, place, value) or any i, row in rows {
          row.gives(name, place, splits[i], sites) and row.contents.has(value)
        })
    })
    and (every entry: Uninterpreted {
      @uninterpreted.has(entry)
        == (earlier.uninterpreted.has(entry)
          or any i, row in rows { row.is_refused_as(entry, splits[i], sites) })
    })
    and (every site: Text {
      @doubted_sites.has(site)
        == (earlier.doubted_sites.has(site)
          or any i, row in rows { row.doubts(site, splits[i], sites) })
    })
}

pub spec fn Row.gives(self, name: Text, place: Place, split: Parts?, sites: Sites) -> Bool {
  name == @name
    and place.site == @site
    and sites.resolve(@site, @address, split) returns path
    and path == place.path
}

spec fn Row.is_refused_as(self, entry: Uninterpreted, split: Parts?, sites: Sites) -> Bool {
  entry.row == self
    and sites.resolve(@site, @address, split) fails problem
    and problem == entry.problem
}

pub spec fn Row.doubts(self, site: Text, split: Parts?, sites: Sites) -> Bool {
  sites.resolve(@site, @address, split) fails
    and sites.hosts.is_suspect(site, @site, @address, split)
}

// What this row means is in the catalog, whatever else is. It's a copy with the row's values, or
// else it's kept as uninterpreted, and its suspects are in doubt.
pub spec fn Catalog.reflects(self, row: Row, split: Parts?, sites: Sites) -> Bool {
  (any place: Place {
    row.gives(row.name, place, split, sites) and @lists(row.name, place) and every value: Value {
      if row.contents.has(value) { @states(row.name, place, value) }
    }
  })
    or ((any entry in @uninterpreted { row.is_refused_as(entry, split, sites) })
      and every site: Text {
        if row.doubts(site, split, sites) { @doubted_sites.has(site) }
      })
}

fn Catalog.add_row(edit self, row: Row, split: Parts?, sites: Sites) {
  // A row is refused only if it contradicts what's known of its own copy.
  claim fails == any place: Place {
    row.gives(row.name, place, split, sites) and (old self).is_contradicted_by(row, place)
  }

  // The rest are the claims of `add_rows`, for one row.
  claim if succeeds {
    every name: Text, place: Place, value: Value {
      @states(name, place, value)
        == ((old self).states(name, place, value)
          or (row.gives(name, place, split, sites) and row.contents.has(value)))
    }
  }

  claim every name: Text, place: Place {
    @lists(name, place) == ((old self).lists(name, place) or row.gives(name, place, split, sites))
  }

  claim every entry: Uninterpreted {
    @uninterpreted.has(entry)
      == ((old @uninterpreted).has(entry) or row.is_refused_as(entry, split, sites))
  }

  claim every site: Text {
    @doubted_sites.has(site) == ((old @doubted_sites).has(site) or row.doubts(site, split, sites))
  }

  claim every site: Text {
    @has_row_for(site) == ((old self).has_row_for(site) or site == row.site)
  }

  claim if succeeds { @reflects(row, split, sites) }

  path = sites.resolve(row.site, row.address, split) catch problem {
    return @set_aside(
      Uninterpreted { row, problem },
      sites.hosts.suspects(row.site, row.address, split),
    )
  }

  @add_copy(row, Place { site: row.site, path })
}

spec fn Catalog.is_contradicted_by(self, row: Row, place: Place) -> Bool {
  @contents_of(row.name, place) is some(known) and known.contradicts(row.contents)
}

fn Catalog.add_copy(edit self, row: Row, place: Place) {
  claim fails == (old self).is_contradicted_by(row, place)

  // A second address for the same stored file adds no copy, and no other entry changes.
  claim every other_name: Text, other_place: Place {
    @lists(other_name, other_place)
      == ((old self).lists(other_name, other_place)
        or (other_name == row.name and other_place == place))
  }

  claim if succeeds {
    every name: Text, other: Place, value: Value {
      @states(name, other, value)
        == ((old self).states(name, other, value)
          or (name == row.name and other == place and row.contents.has(value)))
    }
  }

  edit known = @names.get_or_insert(place, Map()).get_or_insert(row.name, Contents {})
  if not known.pool(row.contents) { fail Conflict { line_number: row.line_number, place } }
}

fn Catalog.set_aside(edit self, take entry: Uninterpreted, suspects: [Text]) {
  proved require suspects.has(entry.row.site)

  @doubted_sites.extend(suspects)
  @uninterpreted.push(entry)
}
