// The site rules, which map addresses to storage paths.
import json { Json }
import ./addresses { Door, Location, Problem }
import ./hosts { Hosts }
import ./paths { Place, StoragePath }
import ./urls { Parts, Urls }

// The rules file holds one of these under each site's name.
data WrittenSite is Json { rules: List<WrittenRule>, ignored_parameters: List<Text> = [] }
data WrittenRule is Json { prefix: Text, folder: Text }

// What's below `prefix` at this door is stored below `folder`.
type Rule { door: Door, prefix: StoragePath, folder: StoragePath }

type Site { rules: List<Rule>, ignored_parameters: List<Text> }
  // No prefix has two rules, so their order never decides where an address leads.
  claim has_distinct_prefixes(@rules)

pub type Sites { by_name: Map<Text, Site>, pub readonly hosts: Hosts }
  claim are_apart(@by_name)
  claim are_hosts_of(@hosts, @by_name)

// The search knows just these sites, and for each, just the hosts of its rules.
spec fn are_hosts_of(known: Hosts, by_name: Map<Text, Site>) -> Bool {
  (every name: Text { known.has_site(name) == by_name.has(name) })
    and every name: Text, host: Text {
      known.has(name, host) == (by_name.get(name) is some(site) and site.uses(host))
    }
}

spec fn has_distinct_prefixes(rules: [Rule]) -> Bool {
  every a in rules {
    every b in rules {
      if a.door == b.door and a.prefix == b.prefix { a.folder == b.folder }
    }
  }
}

// Sites on one host have no folder in common, and no prefix at the same door.
spec fn are_apart(by_name: Map<Text, Site>) -> Bool {
  every name, site in by_name {
    every other_name, other in by_name { name == other_name or site.is_apart_from(other) }
  }
}

spec fn Site.is_apart_from(self, other: Site) -> Bool {
  (every a in @rules {
    every b in other.rules { a.door.host != b.door.host }
  })
    or every a in @rules {
      every b in other.rules {
        a.folder.is_apart_from(b.folder) and (a.door != b.door or a.prefix.is_apart_from(b.prefix))
      }
    }
}

pub data BadRules { message: Text }

pub fn Sites.parse(source: [u8]) -> Sites {
  written_sites = json.decode_strict<Map<Text, WrittenSite>>(source) catch e {
    fail BadRules { message: "{e}" }
  }

  var by_name = Map<Text, Site>(), known = Hosts.new()
  for name, written in written_sites {
    invariant are_hosts_of(known, by_name)

    site = parse_site(name, written)
    for other_name, other in by_name {
      if site.shares_files_with(other) {
        fail BadRules { message: "{other_name} and {name} have overlapping storage on one host" }
      }
    }

    known.set(name, site.rules.map(rule => rule.door.host))
    by_name[name] = site
  }

  Sites { by_name, hosts: known }
}

fn parse_site(name: Str, written: WrittenSite) -> Site {
  var rules = List<Rule>()
  for written_rule in written.rules {
    rule = parse_rule(written_rule) catch e { fail BadRules { message: "{name}: {e.message}" } }
    if rules.any(other => other.door == rule.door and other.prefix == rule.prefix) {
      fail BadRules { message: "{name}: the prefix {written_rule.prefix} has two rules" }
    }

    rules.push(rule)
  }

  Site { rules, ignored_parameters: written.ignored_parameters }
}

// A prefix is read just as an address is, so any spelling of one matches any spelling of the other.
fn parse_rule(written: WrittenRule) -> Rule {
  location = addresses.locate(written.prefix, Urls.split([written.prefix])[0], []) catch problem {
    fail BadRules { message: "the prefix {written.prefix}: {problem.message()}" }
  }

  folder = StoragePath.read(written.folder) catch flaw {
    fail BadRules { message: "the folder {written.folder}: {flaw.message}" }
  }

  Rule { door: location.door, prefix: location.path, folder }
}

// If two sites shared files, one's listing would show the other's files as orphans. All of a site's
// hosts lead to one file system, so it doesn't matter which rule names the host that they share.
fn Site.shares_files_with(self, other: Site) -> Bool {
  claim result == not @is_apart_from(other)
  claim result == not other.is_apart_from(self)

  shares_host = @rules.any(rule => other.uses(rule.door.host))
  shares_host and @rules.any(rule => other.rules.any(other_rule => rule.overlaps(other_rule)))
}

fn Site.uses(self, host: Str) -> Bool { @rules.any(rule => rule.door.host == host) }

fn Rule.overlaps(self, other: Rule) -> Bool {
  @folder.overlaps(other.folder) or (@door == other.door and @prefix.overlaps(other.prefix))
}

pub fn Sites.has(self, name: Str) -> Bool { @by_name.has(name) }

// Maps an address by the rule with the longest prefix that covers it.
pub fn Sites.resolve(self, name: Str, address: Str, split: Parts?) -> StoragePath {
  // It maps every file's address that one of this site's rules covers, and no other.
  claim succeeds
    == (@location_of(name, address, split) is some(location)
      and not location.is_folder
      and any rule in @rules_of(name) { rule.covers(location) })

  // The longest prefix is swapped for its folder, and the rest of the path is kept as it is.
  claim if succeeds {
    @location_of(name, address, split) is some(location)
      and (any rule in @rules_of(name) { rule.is_closest(@rules_of(name), location) })
      and every rule in @rules_of(name) {
        if rule.is_closest(@rules_of(name), location) {
          Text(result).bytes == Text(rule.folder).bytes + rule.rest_of(location)
        }
      }
  }

  // A file is never looked for where its site's listing couldn't show it.
  claim if succeeds { @can_address(name, result) }

  site = @by_name.get(name) else fail Problem.unknown_site
  location = addresses.locate(address, split, site.ignored_parameters)
  if location.is_folder { fail Problem.folder }

  rule = site.closest_rule(location) else fail Problem.no_rule
  location.path.moved(rule.prefix, rule.folder)
}

// No address leads to two sites, so a line with the wrong site can't invent a copy there.
pub proof fn has_one_site(sites: Sites, name: Text, other: Text, address: Text, split: Parts?) {
  claim if sites.resolve(name, address, split) succeeds
      and sites.resolve(other, address, split) succeeds {
    name == other
  }

  if sites.location_of(name, address, split) is some(a)
      and sites.location_of(other, address, split) is some(b) {
    prove a.door == b.door
    prove a.path == b.path
    prove every first in sites.rules_of(name) {
      every second in sites.rules_of(other) {
        if first.covers(a) and second.covers(b) { not first.prefix.is_apart_from(second.prefix) }
      }
    }
  }
}

fn Site.closest_rule(self, location: Location) -> read Rule? {
  claim is_choice(result, @rules, location)

  var best: read Rule? = none
  for rule in @rules {
    if rule.door != location.door or not location.path.is_inside(rule.prefix) { continue }
    if best is some(earlier) and earlier.prefix.is_inside(rule.prefix) { continue }
    best = rule
  }

  best
}

spec fn is_choice(choice: Rule?, rules: [Rule], location: Location) -> Bool {
  match choice {
    some(rule) => rules.has(rule) and rule.is_closest(rules, location)
    none => every rule in rules { not rule.covers(location) }
  }
}

spec fn Sites.rules_of(self, name: Str) -> [Rule] {
  if @by_name.get(name) is some(site) { site.rules } else { [] }
}

spec fn Sites.location_of(self, name: Str, address: Str, split: Parts?) -> Location? {
  site = try @by_name.get(name)
  if addresses.locate(address, split, site.ignored_parameters) returns location {
    some(location)
  } else {
    none
  }
}

spec fn Rule.covers(self, location: Location) -> Bool {
  @door == location.door and location.path.is_below(@prefix)
}

spec fn Rule.rest_of(self, location: Location) -> [u8] {
  if @covers(location) { Text(location.path).bytes[Text(@prefix).size..] } else { [] }
}

spec fn Rule.is_closest(self, rules: [Rule], location: Location) -> Bool {
  @covers(location) and every other in rules {
    if other.covers(location) { Text(other.prefix).size <= Text(@prefix).size }
  }
}

// Returns true if the path is below one of the site's folders.
pub fn Sites.can_address(self, name: Str, path: StoragePath) -> Bool {
  claim result == any rule in @rules_of(name) { path.is_below(rule.folder) }

  @by_name.get(name) is some(site) and site.rules.any(rule => path.is_inside(rule.folder))
}

// Returns every folder that a site's rules lead to.
pub fn Sites.folders(self) -> Set<Place> {
  claim every place: Place {
    result.has(place) == any rule in @rules_of(place.site) { rule.folder == place.path }
  }

  var folders = Set<Place>()
  for name, site in @by_name {
    invariant every place: Place {
      folders.has(place)
        == (not _rest.has(place.site)
          and any rule in @rules_of(place.site) { rule.folder == place.path })
    }

    folders.extend(site.rules.map(rule => Place { site: name, path: rule.folder }))
  }

  folders
}
