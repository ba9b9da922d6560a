// Searches an uninterpreted address for the sites' hosts, to tell where its file may be.
import unicode
import ./addresses
import ./urls { Parts }

pub type Hosts { by_site: Map<Text, SiteHosts> = Map() }

// A host has a second spelling if folding its case changes it, as from ß to ss.
type SiteHosts { names: List<Text>, spellings: List<Text> }
  claim every name in @names { @spellings.has(name) }

fn SiteHosts.new(names: [Text]) -> SiteHosts {
  claim result.names == names
  claim every spelling in result.spellings {
    names.has(spelling) or any name in names { spelling == fold_case(name) }
  }

  var spellings = Set.of(names)
  spellings.extend(names.map(name => fold_case(name)))
  SiteHosts { names: copy names, spellings: spellings.keys() }
}

pub fn Hosts.new() -> Hosts { Hosts {} }

// Gives the site these hosts. A name may be repeated.
pub fn Hosts.set(edit self, site: Text, names: [Text]) {
  claim every other: Text {
    @has_site(other) == ((old self).has_site(other) or other == site)
  }

  claim every other: Text, name: Text {
    @has(other, name) == if other == site { names.has(name) } else { (old self).has(other, name) }
  }

  @by_site[site] = SiteHosts.new(names)
}

pub spec fn Hosts.has_site(self, site: Text) -> Bool { @by_site.has(site) }

pub spec fn Hosts.has(self, site: Text, name: Text) -> Bool {
  @by_site.get(site) is some(hosts) and hosts.names.has(name)
}

// Returns the sites where an uninterpreted address may have its file: the one that the catalog
// names, and any whose host is in the address. If the rules know neither that site nor the host
// that Python found, it could be anywhere.
pub fn Hosts.suspects(self, named_site: Str, address: Str, split: Parts?) -> List<Text> {
  claim every site: Text {
    result.has(site) == @is_suspect(site, named_site, address, split)
  }

  found = if split is some(parts) { addresses.host_of(parts) } else { "" }
  texts = spellings_of(address)
  is_anywhere =
    not @by_site.has(named_site) and not @by_site.any((_, hosts) => hosts.include(found))
  var suspects = @by_site.filter_map((site, hosts) => {
    if is_anywhere or hosts.include(found) or texts.any(text => hosts.are_mentioned_in(text)) {
      some(copy site)
    } else {
      none
    }
  })

  suspects.push_unique(named_site)
  suspects
}

fn SiteHosts.include(self, host: Str) -> Bool { @names.any(name => name == host) }

fn SiteHosts.are_mentioned_in(self, text: [u8]) -> Bool {
  @spellings.any(spelling => mentions_host(text, spelling))
}

pub spec fn Hosts.is_suspect(
  self,
  site: Text,
  named_site: Str,
  address: Str,
  split: Parts?,
) -> Bool {
  opaque
  site == named_site
    or @has_host_in(site, address, split)
    or (@by_site.has(site) and @is_strange(named_site, split))
}

// The address's text is searched too, so this holds of one that couldn't be split.
pub spec fn Hosts.has_host_in(self, site: Text, address: Str, split: Parts?) -> Bool {
  @by_site.get(site) is some(hosts)
    and ((any name in hosts.names { is_host(name, split) }) or any text in spellings_of(address) {
      any spelling in hosts.spellings { mentions_host(text, spelling) }
    })
}

spec fn Hosts.is_strange(self, named_site: Str, split: Parts?) -> Bool {
  not @by_site.has(named_site) and every _, hosts in @by_site {
    every name in hosts.names { not is_host(name, split) }
  }
}

spec fn is_host(name: Text, split: Parts?) -> Bool {
  name == if split is some(parts) { addresses.host_of(parts) } else { "" }
}

// Returns the forms of the address that `mentions_host` searches. Each proxy that it went through
// may have escaped it again, but any `%` may also be just that, so it's read in several ways.
fn spellings_of(address: [u8]) -> List<List<u8>> {
  claim result.has(address.lower_ascii())
  claim if address.percent_decode() is some(decoded) { result.has(decoded.lower_ascii()) }

  var texts: List<List<u8>> = [address.lower_ascii()]
  if address.percent_decode() is some(decoded) { texts.push_unique(decoded.lower_ascii()) }
  texts.push_unique(without_escapes(address).lower_ascii())

  // The unfolded ones stay, since a ß beside a host ends its label, and an ss doesn't.
  for text in texts.filter(each => not each.is_ascii()) {
    texts.push_unique(fold_case(text.utf8_lossy()).into_bytes())
  }

  texts
}

// Gives one text for every case of a word. Unicode's folding alone would keep the Turkish ı apart
// from its capital I, and i from İ.
fn fold_case(text: Str) -> Text {
  unicode.fold_full(text).replace("ı", "i").replace("i\u{307}", "i")
}

// Decodes until no escape is left, and keeps any `%` that doesn't begin one.
fn without_escapes(text: [u8]) -> List<u8> {
  claim never panics
  claim terminates
  claim result.size <= text.size

  var bytes = List<u8>()
  for byte in text {
    bytes.push(byte)
    while bytes.last_items(3) is ['%', high, low]
        and high.to_digit(16) is some(sixteens)
        and low.to_digit(16) is some(ones) {
      decreases bytes.size

      bytes.truncate(bytes.size - 3)
      bytes.push(u8(16 * sixteens + ones))
    }
  }

  bytes
}

// Looks for a host anywhere in the text, since a garbled address has no place that's sure to be its
// host, and a proxy's address has two. It compares whole labels, so se.org isn't in base.org.
fn mentions_host(text: [u8], host: Str) -> Bool {
  claim result == any at in 0..=text.size { is_mention(text, host, at) }

  if not text.contains(host) { return false }  // This is only for speed.
  for at in 0..=text.size - host.size {
    if text[at..].starts_with(host)
        and not is_in_label(text.get(at - 1))
        and not is_in_label(text.get(at + host.size)) {
      return true
    }
  }

  false
}

spec fn is_mention(text: [u8], host: [u8], at: Int) -> Bool {
  appears_at(text, host, at)
    and (at == 0 or not is_label_byte(text[at - 1]))
    and (at + host.size == text.size or not is_label_byte(text[at + host.size]))
}

spec fn is_label_byte(byte: u8) -> Bool { 'a' <= byte <= 'z' or byte.is_digit() or byte == '-' }

fn is_in_label(byte: u8?) -> Bool { byte is some('a'..='z' | '0'..='9' | '-') }
