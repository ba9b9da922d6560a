// One snapshot of the file catalog, with its addresses mapped to places.
import ./addresses { Problem }
import ./paths { Place }
import ./sites { Sites }
import ./urls { Parts, Urls }

pub data Row { line_number: Int, name: Text, site: Text, address: Text }
pub data Uninterpreted { row: Row, problem: Problem }

pub data BadRow {}

pub fn Row.parse(line_number: Int, line: Str) -> Row {
  claim succeeds
    == (line.parts('\t') is [name, site, _] and not name.is_empty() and not site.is_empty())
  claim if succeeds {
    line.parts('\t') == [result.name.bytes, result.site.bytes, result.address.bytes]
      and result.line_number == line_number
  }

  [name, site, address] = line.split('\t').list() else fail BadRow {}
  if name.is_empty() or site.is_empty() { fail BadRow {} }
  Row { line_number, name, site, address }
}

pub type Catalog {
  // A place has several names if the catalog gives one stored file to several logical files.
  pub readonly names: Map<Place, Set<Text>> = Map(),
  pub readonly uninterpreted: List<Uninterpreted> = [],

  // The sites where an uninterpreted address may have its file.
  pub readonly doubted_sites: Set<Text> = Set(),
}
  claim every each in @uninterpreted { @doubted_sites.has(each.row.site) }

  // A place is here only if a file has it.
  claim every _, files in @names { not files.is_empty() }

pub fn Catalog.new() -> Catalog { Catalog {} }

pub fn Catalog.lists(self, name: Text, place: Place) -> Bool {
  @names.get(place) is some(names) and names.has(name)
}

pub fn Catalog.has_file_at(self, place: Place) -> Bool {
  claim result == any name: Text { @lists(name, place) }

  @names.has(place)
}

// A row counts for the site that it names, wherever its address leads.
pub spec fn Catalog.has_row_for(self, site: Text) -> Bool {
  (any place, _ in @names { place.site == site })
    or (any each in @uninterpreted { each.row.site == site })
}

pub fn Catalog.named_sites(self) -> Set<Text> {
  claim every site: Text { result.has(site) == @has_row_for(site) }

  var named = Set.of(@uninterpreted.map(each => each.row.site))
  for place, _ in @names {
    invariant every site: Text {
      named.has(site)
        == ((any done, _ in @names { done.site == site and not _rest.has(done) })
          or (any each in @uninterpreted { each.row.site == site }))
    }

    named.add(place.site)
  }

  named
}

// Returns where each of these files has its copies. A file with none has no entry.
pub fn Catalog.places_of(self, wanted: Set<Text>) -> Map<Text, Set<Place>> {
  claim every name: Text, place: Place {
    holds(result, name, place) == (wanted.has(name) and @lists(name, place))
  }

  var places = Map<Text, Set<Place>>()
  for place, names in @names {
    invariant every name: Text, other: Place {
      holds(places, name, other)
        == (wanted.has(name) and @lists(name, other) and not _rest.has(other))
    }

    spec earlier = places
    for name in names {
      invariant every each: Text, other: Place {
        holds(places, each, other)
          == (holds(earlier, each, other)
            or (other == place and wanted.has(each) and names.has(each) and not _rest.has(each)))
      }

      if wanted.has(name) { places.get_or_insert(name, Set()).add(place) }
    }
  }

  places
}

spec fn holds(places: Map<Text, Set<Place>>, name: Text, place: Place) -> Bool {
  places.get(name) is some(set) and set.has(place)
}

// Takes many rows at once, since each call to Python has a cost.
pub fn Catalog.add_rows(edit self, rows: [Row], sites: Sites) {
  // The catalog gains just what these rows mean, given Python's split of each one's address.
  claim any Urls.split(asked) returned splits {
    asked == rows.map(row => row.address) and @extends(old self, rows, splits, sites)
  }

  claim every site: Text {
    @has_row_for(site) == ((old self).has_row_for(site) or any row in rows { row.site == site })
  }

  // No row is dropped, and what was known stays known.
  claim every row in rows { @accounts_for(row) }
  claim @keeps_all_of(old self)
  claim any Urls.split(asked) returned splits {
    asked == rows.map(row => row.address)
      and splits.size == rows.size
      and every i, row in rows { @reflects(row, splits[i], sites) }
  }

  claim every row: Row, split: Parts? {
    if (old self).reflects(row, split, sites) { @reflects(row, split, sites) }
  }

  splits = Urls.split(rows.map(row => row.address))
  @add_split_rows(rows, splits, sites)
}

fn Catalog.add_split_rows(edit self, rows: [Row], splits: [Parts?], sites: Sites) {
  require splits.size == rows.size
  claim @extends(old self, rows, splits, sites)
  claim every row in rows { @accounts_for(row) }
  claim @keeps_all_of(old self)
  claim every site: Text {
    @has_row_for(site) == ((old self).has_row_for(site) or any row in rows { row.site == site })
  }

  for index, row in rows { @add_row(row, splits[index], sites) }
}

pub spec fn Catalog.extends(
  self,
  earlier: Catalog,
  rows: [Row],
  splits: [Parts?],
  sites: Sites,
) -> Bool {
  rows.size <= splits.size
    and (every name: Text, place: Place {
      @lists(name, place)
        == (earlier.lists(name, place)
          or any i, row in rows { row.gives(name, place, splits[i], sites) })
    })
    and (every entry: Uninterpreted {
      @uninterpreted.has(entry)
        == (earlier.uninterpreted.has(entry)
          or any i, row in rows { row.is_refused_as(entry, splits[i], sites) })
    })
    and (every site: Text {
      @doubted_sites.has(site)
        == (earlier.doubted_sites.has(site)
          or any i, row in rows { row.doubts(site, splits[i], sites) })
    })
}

pub spec fn Row.gives(self, name: Text, place: Place, split: Parts?, sites: Sites) -> Bool {
  name == @name
    and place.site == @site
    and sites.resolve(@site, @address, split) returns path
    and path == place.path
}

spec fn Row.is_refused_as(self, entry: Uninterpreted, split: Parts?, sites: Sites) -> Bool {
  entry.row == self
    and sites.resolve(@site, @address, split) fails problem
    and problem == entry.problem
}

pub spec fn Row.doubts(self, site: Text, split: Parts?, sites: Sites) -> Bool {
  sites.resolve(@site, @address, split) fails and sites.suspects(@site, @address, split).has(site)
}

// What this row means is in the catalog, whatever else is.
pub spec fn Catalog.reflects(self, row: Row, split: Parts?, sites: Sites) -> Bool {
  (every place: Place {
    if row.gives(row.name, place, split, sites) { @lists(row.name, place) }
  })
    and every site: Text {
      if row.doubts(site, split, sites) { @doubted_sites.has(site) }
    }
}

pub spec fn Catalog.accounts_for(self, row: Row) -> Bool {
  (any place: Place { place.site == row.site and @lists(row.name, place) })
    or (any each in @uninterpreted { each.row == row })
}

spec fn Catalog.keeps_all_of(self, earlier: Catalog) -> Bool {
  (every name: Text, place: Place {
    if earlier.lists(name, place) { @lists(name, place) }
  }) and (every each in earlier.uninterpreted { @uninterpreted.has(each) })
}

fn Catalog.add_row(edit self, row: Row, split: Parts?, sites: Sites) {
  claim every name: Text, place: Place {
    @lists(name, place) == ((old self).lists(name, place) or row.gives(name, place, split, sites))
  }

  claim every entry: Uninterpreted {
    @uninterpreted.has(entry)
      == ((old @uninterpreted).has(entry) or row.is_refused_as(entry, split, sites))
  }

  claim every site: Text {
    @doubted_sites.has(site) == ((old @doubted_sites).has(site) or row.doubts(site, split, sites))
  }

  claim every site: Text {
    @has_row_for(site) == ((old self).has_row_for(site) or site == row.site)
  }

  claim @accounts_for(row)
  claim @keeps_all_of(old self)

  path = sites.resolve(row.site, row.address, split) catch problem {
    return @set_aside(Uninterpreted { row, problem }, sites.suspects(row.site, row.address, split))
  }

  @add_copy(row.name, Place { site: row.site, path })
}

fn Catalog.add_copy(edit self, name: Text, place: Place) {
  // A second address for the same stored file adds nothing, and no other entry changes.
  claim every other_name: Text, other_place: Place {
    @lists(other_name, other_place)
      == ((old self).lists(other_name, other_place)
        or (other_name == name and other_place == place))
  }

  @names.get_or_insert(place, Set()).add(name)
}

fn Catalog.set_aside(edit self, take entry: Uninterpreted, suspects: [Text]) {
  proved require suspects.has(entry.row.site)

  @doubted_sites.extend(suspects)
  @uninterpreted.push(entry)
}
