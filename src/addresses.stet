// Works out what an address means in its protocol, or why that can't be known for sure.
import ./paths { Flaw, StoragePath }
import ./urls { Parts }

type Family = xrootd | srm | web | dcap

// The cases are named as the schemes are. The web family has the protocols that decode `%` escapes.
pub table Protocol | family: Family | default_port: u16 {
  root             | :xrootd        | 1094
  roots            | :xrootd        | 1094
  xroot            | :xrootd        | 1094
  xroots           | :xrootd        | 1094
  srm              | :srm           | 8443
  gsiftp           | :web           | 2811
  http             | :web           | 80
  https            | :web           | 443
  dav              | :web           | 80
  davs             | :web           | 443
  dcap             | :dcap          | 22125
  gsidcap          | :dcap          | 22128
}

// A way in to a site's storage. In XRootD, root://host//a is the absolute path /a, while
// root://host/a is relative to a folder that the server chooses, so those are two doors.
pub data Door { protocol: Protocol, host: Text, port: u16, is_relative: Bool }

pub data Location { door: Door, path: StoragePath, is_folder: Bool }

// Why an address isn't interpreted.
pub type Problem =
  | malformed
  | unknown_protocol
  | fragment
  | second_question_mark
  | unknown_parameter(Text)
  | unclear_escape
  | bad_escape
  | nested_address
  | bad_path(Flaw)
  | folder
  | unknown_site
  | no_rule

pub fn Problem.message(self) -> Text {
  match self {
    :malformed => "it isn't a plain protocol://host:port/path?query"
    :unknown_protocol => "its protocol is unknown"
    :fragment => "a # may be part of the name, or pick something inside the file"
    :second_question_mark => "it has a second question mark"
    :unknown_parameter(name) => "its parameter \"{name}\" may change which file is meant"
    :unclear_escape => "in this protocol, a % may or may not be an escape"
    :bad_escape => "a % escape is invalid, or hides a slash"
    :nested_address => "its path holds another address"
    :bad_path(flaw) => flaw.message
    :folder => "it names a folder"
    :unknown_site => "its site isn't in the rules"
    :no_rule => "none of its site's rules covers it"
  }
}

// Names are the same host with or without a final dot.
pub fn host_of(parts: Parts) -> Str { parts.host.trim_suffix(".") }

// `split` is what urllib.parse made of the address.
pub fn locate(address: Str, split: Parts?, ignored_parameters: [Text]) -> Location {
  // Nothing is guessed: an address with any part that isn't understood is refused.
  claim if succeeds {
    split is some(parts)
      and parts.spell(address)
      and not address.has('#')
      and is_door_of(result.door, parts)
      and written_path(result.door.protocol.family, parts, ignored_parameters) returns written
      and unescape(result.door.protocol.family, parts.path) returns whole_path
      and not whole_path.contains("://")
      and result.door.is_relative
        == (result.door.protocol.family == :xrootd and not written.starts_with("//"))
      and result.is_folder == written.ends_with("/")
      and unescape(result.door.protocol.family, written) returns decoded
      and not decoded.contains("://")
      and StoragePath.read(decoded) returns path
      and result.path == path
  }

  // An ordinary address is never refused.
  claim if split is some(parts)
      and is_ordinary(address, parts)
      and StoragePath.read(parts.path) succeeds {
    succeeds
  }

  if address.has('#') { fail Problem.fragment }
  parts = split else fail Problem.malformed
  if not parts.spell(address) or host_of(parts).is_empty() { fail Problem.malformed }

  protocol = Protocol.from_name(parts.scheme) else fail Problem.unknown_protocol
  written = written_path(protocol.family, parts, ignored_parameters)
  decoded = unescape(protocol.family, written)

  // The two differ in SRM's long form, where either one may lead to another server.
  if holds_address(decoded) or holds_address(unescape(protocol.family, parts.path)) {
    fail Problem.nested_address
  }

  door = Door {
    protocol,
    host: host_of(parts),
    port: parts.port else protocol.default_port,
    is_relative: protocol.family == :xrootd and not written.starts_with("//"),
  }

  path = StoragePath.read(decoded) catch flaw { fail Problem.bad_path(flaw) }
  Location { door, path, is_folder: written.ends_with("/") }
}

// A proxy takes root://proxy//root://origin//a, which names no file of its own. The slashes of the
// inner address may have been merged on the way.
fn holds_address(path: Str) -> Bool {
  path.contains(":/")
    and (path.contains("://")
      or Protocol.all.any(protocol => path.lower_ascii().contains("/{protocol.name}:/")))
}

// A host's final dot and a default port make no difference.
spec fn is_door_of(door: Door, parts: Parts) -> Bool {
  door.protocol.name == parts.scheme
    and door.port == (parts.port else door.protocol.default_port)
    and parts.host.bytes == door.host.bytes + (if parts.host.ends_with(".") { ['.'] } else { [] })
}

spec fn is_ordinary(address: Str, parts: Parts) -> Bool {
  not address.has('#')
    and parts.spell(address)
    and Protocol.from_name(parts.scheme) is not none
    and parts.host != ""
    and parts.host != "."
    and parts.query.is_empty()
    and not parts.path.has('%')
    and not parts.path.contains("://")
    and every protocol: Protocol { not has_folder_for(parts.path, protocol) }
}

// The folder's whole name is the protocol's and a colon, in any case.
spec fn has_folder_for(path: [u8], protocol: Protocol) -> Bool {
  path.lower_ascii().contains(['/'] + protocol.name.bytes + [':', '/'])
}

// In SRM's long form, srm://host/srm/managerv2?SFN=/a, the path only names the web service, and the
// file is in the query. Any other parameter has to be one that the site calls harmless.
fn written_path(family: Family, parts: Parts, ignored_parameters: [Text]) -> Str {
  // Each parameter has to be harmless or name the file, and the file can be named only once.
  spec parameters = parts.query.parts('&')
  claim succeeds
    == (parts.query.is_empty()
      or (not parts.query.has('?') and are_understood(family, parameters, ignored_parameters)))
  claim if succeeds {
    result.bytes == (named_file(family, parameters) else parts.path.bytes)
  }

  if parts.query.is_empty() { return parts.path }
  if parts.query.has('?') { fail Problem.second_question_mark }

  var file_name: Str? = none
  spec var done = List<List<u8>>()
  for parameter in parts.query.split('&') {
    invariant done + _rest.remaining() == parameters
    invariant are_understood(family, done, ignored_parameters)
    invariant match file_name {
      some(value) => named_file(family, done) == some(value.bytes)
      none => named_file(family, done) is none
    }

    spec done = done + [parameter.bytes]
    (name, value) = parameter.cut('=')
    if family == :srm and name == "SFN" {
      if file_name is not none or value is none { fail Problem.malformed }
      file_name = value
    } else if not ignored_parameters.any(ignored => ignored == name) {
      fail Problem.unknown_parameter(name)
    }
  }

  file_name else parts.path
}

spec fn names_file(family: Family, parameter: [u8]) -> Bool {
  family == :srm and parameter.cut('=').0 == "SFN"
}

spec fn named_file(family: Family, parameters: [List<u8>]) -> [u8]? {
  parameter = try parameters.first_where(each => names_file(family, each))
  parameter.cut('=').1
}

spec fn are_understood(family: Family, parameters: [List<u8>], ignored: [Text]) -> Bool {
  parameters.count(each => names_file(family, each)) <= 1 and every each in parameters {
    if names_file(family, each) {
      each.cut('=').1 is not none
    } else {
      any name in ignored { name.bytes == each.cut('=').0 }
    }
  }
}

fn unescape(family: Family, path: Str) -> Text {
  claim if not path.has('%') { succeeds and result == path }

  // Escapes are decoded once, only where the protocol has them, and never into a slash.
  claim if path.has('%') and succeeds {
    family == :web
      and path.percent_decode() == some(result)
      and not path.lower_ascii().contains("%2f")
  }

  if not path.has('%') { return path }
  if family != :web { fail Problem.unclear_escape }
  if path.lower_ascii().contains("%2f") { fail Problem.bad_escape }
  path.percent_decode() else fail Problem.bad_escape
}
