// What a catalog or a listing says about the bytes of one stored file.

pub type ByteCount = Int where 0 <= it <= 999_999_999_999_999

// A value that's none is unknown. The checksum is Adler-32.
pub data Contents { size: ByteCount? = none, checksum: u32? = none }

pub table BadValue | message: Str {
  size             | "the size isn't 1 to 15 decimal digits, or -"
  checksum         | "the checksum isn't 1 to 8 hexadecimal digits, or -"
}

pub fn Contents.parse(size: Str, checksum: Str) -> Contents {
  claim succeeds == are_values(size.bytes, checksum.bytes)
  claim if succeeds { result.is_written_as(size.bytes, checksum.bytes) }

  var contents = Contents {}
  if size != "-" {
    if size.size > 15 { fail BadValue.size }
    contents.size = ByteCount(size.parse_digits(10) else fail BadValue.size)
  }

  if checksum != "-" {
    if checksum.size > 8 { fail BadValue.checksum }
    contents.checksum = u32(checksum.parse_digits(16) else fail BadValue.checksum)
  }

  contents
}

pub spec fn are_values(size: [u8], checksum: [u8]) -> Bool {
  (size == "-" or (size.size <= 15 and size.parse_digits(10) is not none))
    and (checksum == "-" or (checksum.size <= 8 and checksum.parse_digits(16) is not none))
}

pub spec fn Contents.is_written_as(self, size: [u8], checksum: [u8]) -> Bool {
  (@size is none) == (size == "-")
    and (@checksum is none) == (checksum == "-")
    and (if @size is some(known) { known == value_of_digits(size, 10) })
    and (if @checksum is some(known) { known == value_of_digits(checksum, 16) })
}

// Lets a claim speak of sizes and checksums at once.
pub type Value = size(ByteCount) | checksum(u32)

pub spec fn Contents.has(self, value: Value) -> Bool {
  match value {
    :size(size) => @size == some(size)
    :checksum(checksum) => @checksum == some(checksum)
  }
}

// An unknown value contradicts nothing.
pub fn Contents.contradicts(self, other: Contents) -> Bool {
  claim result
    == ((@size is some(size) and other.size is some(other_size) and size != other_size)
      or (@checksum is some(sum) and other.checksum is some(other_sum) and sum != other_sum))

  mismatch(@size, other.size) is not none or mismatch(@checksum, other.checksum) is not none
}

// Returns the two values if both are known, and they differ.
pub fn mismatch<T: Equal + Copy>(first: T?, second: T?) -> (T, T)? {
  if first == second { none } else { (try first, try second) }
}

// Takes in the other's known values. Returns false if one of them contradicts what's known already.
pub fn Contents.pool(edit self, other: Contents) -> Bool {
  claim result == not (old self).contradicts(other)
  claim every value: Value {
    @has(value) == ((old self).has(value) or (result and other.has(value)))
  }

  if @contradicts(other) { return false }
  @size = @size else other.size
  @checksum = @checksum else other.checksum
  true
}

// What the three inputs say of a copy that both catalogs list, and that a listing shows.
pub data Readings { before: Contents, stored: Contents, after: Contents }

pub type Verdict = consistent | damaged | changing

// Returns the values that both catalogs give.
pub fn Readings.expected(self) -> Contents {
  claim every value: Value {
    result.has(value) == (@before.has(value) and @after.has(value))
  }

  Contents {
    size: if @before.size == @after.size { @after.size } else { none },
    checksum: if @before.checksum == @after.checksum { @after.checksum } else { none },
  }
}

// Any disagreement that falls short of damage may be a rewrite.
pub fn Readings.verdict(self) -> Verdict {
  claim (result == :damaged)
    == (not @before.contradicts(@after) and @stored.contradicts(@expected()))
  claim (result == :consistent)
    == not (@before.contradicts(@after)
      or @stored.contradicts(@before)
      or @stored.contradicts(@after))

  // A file that matches either catalog, as one that's being rewritten does, is never damaged.
  claim if result == :damaged { @stored.contradicts(@before) and @stored.contradicts(@after) }

  if @before.contradicts(@after) { return :changing }
  if @stored.contradicts(@expected()) { return :damaged }
  if @stored.contradicts(@before) or @stored.contradicts(@after) { :changing } else { :consistent }
}

pub fn Readings.can_be_compared(self) -> Bool {
  three = [@before, @stored, @after]
  three.all(each => each.size is not none) or three.all(each => each.checksum is not none)
}
