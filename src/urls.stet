// Splits addresses with Python's urllib.parse. urls.py answers the port.

// The scheme and the host are in lower case. Nothing is percent-decoded.
pub data Parts { scheme: Text, host: Text, port: u16?, path: Text, query: Text, fragment: Text }

pub port Urls {
  // Gives none for an address that urllib.parse rejects.
  split(addresses: [Text]) readonly -> List<Parts?>
    guarded claim result.size == addresses.size
}

// Returns true if the parts account for all of the address. urllib.parse silently drops leading
// blanks, tabs, and a `?` or a `#` at the end, any of which may be part of a file's name. The parts
// also leave out a user name, which may change the folder that a server starts from.
pub fn Parts.spell(self, address: Str) -> Bool {
  var origin = if @host.has(':') { "{@scheme}://[{@host}]" } else { "{@scheme}://{@host}" }
  if @port is some(port) { origin.add(":{port}") }

  var rest = @path
  if not @query.is_empty() { rest.add("?{@query}") }
  if not @fragment.is_empty() { rest.add("#{@fragment}") }

  address.strip_suffix(rest) is some(start) and start.equals_no_case_ascii(origin)
}
