// Reads a catalog as rows, and a listing as entries. A bad line is refused by its file and number.
import cli
import io
import ./catalogs { Row }
import ./listings { Entry }
import ./sites { Sites }

const byte_order_mark = "\u{feff}"

pub data BadInput { message: Text }

pub type CatalogReader { lines: Lines }

// A catalog may be joined from parts that each begin with a byte-order mark, and some of them may
// have nothing else.
pub fn CatalogReader.open(file: cli.File) -> CatalogReader {
  CatalogReader { lines: Lines.open(file, :before_any_line) }
}

pub fn CatalogReader.next_row(edit self) -> Row? {
  // No line is skipped as bad, and the rows end only where the lines do.
  claim after CatalogReader.next_line(_) returned some(line) { Row.parse(_, line) called }
  claim if succeeds and result is none { last CatalogReader.next_line(_) returned none }

  line = try @next_line()
  row = Row.parse(@lines.line_number, line) catch e { fail @lines.refusal(e.message) }
  @lines.refuse_mixed_fields(line)
  row
}

// Skips empty lines.
fn CatalogReader.next_line(edit self) -> Text? {
  loop {
    line = try @lines.next()
    if not line.text.is_empty() { return line.text }
  }
}

pub type ListingReader {
  lines: Lines,
  has_cr_lf: Bool? = none,  // The first path settles this.
}

pub fn ListingReader.open(file: cli.File) -> ListingReader {
  ListingReader { lines: Lines.open(file, :one_at_start) }
}

pub spec fn ListingReader.reads(self, file: cli.File) -> Bool { identical(@lines.file, file) }

pub fn ListingReader.next_entry(edit self, site: Str, sites: Sites) -> Entry? {
  // No line is skipped as bad, and there's an entry just when there's a line.
  claim after ListingReader.next_line(_) returned some(line) {
    listings.parse_line(line, _, _) called
  }

  claim if succeeds {
    last ListingReader.next_line(_) returned line and (line is none) == (result is none)
  }

  line = try @next_line()
  entry = listings.parse_line(line, site, sites) catch e { fail @refusal(e.message) }
  @lines.refuse_mixed_fields(line)
  entry
}

// `find` prints a name as it is, so an extra CR or LF may be the end of one, and dropping it would
// take that file for another.
fn ListingReader.next_line(edit self) -> Text? {
  loop {
    line = try @lines.next()
    if line.text.is_empty() {
      if @has_cr_lf is none { continue }
      fail @refusal("it's empty, so the name above it may end in a line break")
    }

    if @has_cr_lf is some(has_cr_lf) and has_cr_lf != line.has_cr_lf {
      fail @refusal("only some lines end in CR LF, so a name may end in a CR")
    }

    @has_cr_lf = line.has_cr_lf
    return line.text
  }
}

// Blames the line that was read last.
pub fn ListingReader.refusal(self, message: Str) -> BadInput { @lines.refusal(message) }

// It doesn't matter whether the path suits any site.
pub fn has_a_path(listing: cli.File) -> Bool {
  var reader = ListingReader.open(listing)
  reader.next_line() is not none
}

// What the two kinds of file have in common.
type Lines {
  file: cli.File,
  reader: io.Reader,
  byte_order_marks: ByteOrderMarks,
  line_number: Int = 0,
  tab_count: Int? = none,  // The first row or path settles this.
}

// Which of a file's marks are dropped.
type ByteOrderMarks = one_at_start | before_any_line

data Line { text: Text, has_cr_lf: Bool }

fn Lines.open(file: cli.File, byte_order_marks: ByteOrderMarks) -> Lines {
  Lines { file, reader: io.reader(file.path()), byte_order_marks }
}

// A dump that was cut short makes files look lost or orphaned, so the last line has to be whole.
// `Reader.read_line` doesn't say if it was.
fn Lines.next(edit self) -> Line? {
  start = @reader.position()
  bytes = try @reader.read_until('\n')
  @line_number += 1
  if @reader.position() - start == bytes.size {
    fail @refusal("it has no line ending, so the file may be cut short")
  }

  text = bytes.utf8() else fail @refusal("it isn't UTF-8")
  var unmarked = text
  match @byte_order_marks {
    :one_at_start => if @line_number == 1 { unmarked = text.trim_prefix(byte_order_mark) }
    :before_any_line => while unmarked.strip_prefix(byte_order_mark) is some(rest) {
      unmarked = rest
    }
  }

  Line { text: unmarked.trim_suffix("\r"), has_cr_lf: text.ends_with("\r") }
}

// A stored name may hold tabs, so among bare paths it could pass for another file and its values.
// A line is parsed before it comes here, so that a malformed one is refused as that.
fn Lines.refuse_mixed_fields(edit self, line: Str) {
  tab_count = line.count("\t")
  if @tab_count is some(settled) and settled != tab_count {
    fail @refusal("only some lines have a size and a checksum")
  }

  @tab_count = tab_count
}

fn Lines.refusal(self, message: Str) -> BadInput {
  BadInput { message: "{@file}: line {@line_number}: {message}" }
}
