// The site rules, which map addresses to storage paths.
import json { Json }
import ./addresses { Door, Problem }
import ./paths { StoragePath }
import ./urls { Parts, Urls }

// The rules file holds one of these under each site's name.
data WrittenSite is Json { rules: List<WrittenRule>, ignored_parameters: List<Text> = [] }
data WrittenRule is Json { prefix: Text, folder: Text }

// What's below `prefix` at this door is stored below `folder`.
type Rule { door: Door, prefix: StoragePath, folder: StoragePath }
type Site { rules: List<Rule>, ignored_parameters: List<Text> }

pub type Sites { by_name: Map<Text, Site> }

pub data BadRules { message: Text }

pub fn Sites.parse(source: [u8]) -> Sites {
  written_sites = json.decode_strict<Map<Text, WrittenSite>>(source) catch e {
    fail BadRules { message: "{e}" }
  }

  var by_name = Map<Text, Site>()
  for name, written in written_sites {
    site = parse_site(name, written)
    for other_name, other in by_name {
      if site.shares_files_with(other) {
        fail BadRules { message: "{other_name} and {name} have overlapping storage on one host" }
      }
    }

    by_name[name] = site
  }

  Sites { by_name }
}

fn parse_site(name: Str, written: WrittenSite) -> Site {
  var rules = List<Rule>()
  for written_rule in written.rules {
    rule = parse_rule(written_rule) catch e { fail BadRules { message: "{name}: {e.message}" } }
    if rules.any(other => other.door == rule.door and other.prefix == rule.prefix) {
      fail BadRules { message: "{name}: the prefix {written_rule.prefix} has two rules" }
    }

    rules.push(rule)
  }

  Site { rules, ignored_parameters: written.ignored_parameters }
}

// A prefix is read just as an address is, so any spelling of one matches any spelling of the other.
fn parse_rule(written: WrittenRule) -> Rule {
  location = addresses.locate(written.prefix, Urls.split([written.prefix])[0], []) catch problem {
    fail BadRules { message: "the prefix {written.prefix}: {problem.message()}" }
  }

  folder = StoragePath.read(written.folder) catch flaw {
    fail BadRules { message: "the folder {written.folder}: {flaw.message}" }
  }

  Rule { door: location.door, prefix: location.path, folder }
}

// If two sites shared files, one's listing would show the other's files as orphans. All of a site's
// hosts lead to one file system, so it doesn't matter which rule names the host that they share.
fn Site.shares_files_with(self, other: Site) -> Bool {
  shares_host = @rules.any(rule => other.uses(rule.door.host))
  shares_host and @rules.any(rule => other.rules.any(other_rule => rule.overlaps(other_rule)))
}

fn Rule.overlaps(self, other: Rule) -> Bool {
  @folder.overlaps(other.folder) or (@door == other.door and @prefix.overlaps(other.prefix))
}

pub fn Sites.has(self, name: Str) -> Bool { @by_name.has(name) }

// Maps an address by the rule with the longest prefix that covers it.
pub fn Sites.resolve(self, name: Str, address: Str, split: Parts?) -> StoragePath {
  site = @by_name.get(name) else fail Problem.unknown_site
  location = addresses.locate(address, split, site.ignored_parameters)
  if location.is_folder { fail Problem.folder }

  var best: read Rule? = none
  for rule in site.rules {
    if rule.door != location.door or not location.path.is_inside(rule.prefix) { continue }
    if best is some(earlier) and earlier.prefix.is_inside(rule.prefix) { continue }
    best = rule
  }

  rule = best else fail Problem.no_rule
  location.path.moved(rule.prefix, rule.folder)
}

// Returns true if some address could lead to this path.
pub fn Sites.can_address(self, name: Str, path: StoragePath) -> Bool {
  @by_name.get(name) is some(site) and site.rules.any(rule => path.is_inside(rule.folder))
}

// Returns the sites where an uninterpreted address may have its file: the one that the catalog
// names, and any whose host is in the address. If the rules know neither that site nor the host
// that Python found, it could be anywhere.
pub fn Sites.suspects(self, name: Str, address: Str, split: Parts?) -> List<Text> {
  claim result.has(name)

  host = if split is some(parts) { addresses.host_of(parts) } else { "" }
  text = addresses.searchable(address)
  is_anywhere = not @has(name) and not @by_name.any((_, site) => site.uses(host))
  var suspects = @by_name.filter_map((other, site) => {
    if is_anywhere or site.uses(host) or site.is_mentioned_in(text) {
      some(copy other)
    } else {
      none
    }
  })

  suspects.push_unique(name)
  suspects
}

fn Site.uses(self, host: Str) -> Bool { @rules.any(rule => rule.door.host == host) }

fn Site.is_mentioned_in(self, text: Str) -> Bool {
  @rules.any(rule => addresses.mentions_host(text, rule.door.host))
}
