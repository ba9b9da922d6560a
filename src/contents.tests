test "leading zeros and a checksum's case don't matter" {
  expect Contents.parse(each("20", "020", "000000000000020"), each("c0ffee", "00C0FFee"))
    == Contents { size: 20, checksum: 0xc0ffee }
}

test "each value may be unknown, zero, or as large as its digits allow" {
  expect Contents.parse("-", "-") == Contents {}
  expect Contents.parse("0", "-") == Contents { size: 0 }
  expect Contents.parse("-", "0") == Contents { checksum: 0 }
  expect Contents.parse("999999999999999", "ffffffff")
    == Contents { size: 999_999_999_999_999, checksum: 0xffff_ffff }
}

test "anything else is refused" {
  odd = each("", "--", "-1", "+1", " 1", "1 ", "1,000", "1_0", "1.0", "0x1", "g", "\u{661}")
  expect Contents.parse(each(odd, "a", "0000000000000001", "1000000000000000"), "1") fails :size
  expect Contents.parse("1", each(odd, "000000001", "100000000")) fails :checksum
}

test "known values are pooled, unless they disagree" {
  var pooled = Contents { size: 0 }
  expect pooled.pool(Contents { checksum: 7 })
  expect pooled.pool(each(Contents {}, Contents { size: 0, checksum: 7 }))
  expect not pooled.pool(each(Contents { size: 1 }, Contents { size: 0, checksum: 8 }))
  expect pooled == Contents { size: 0, checksum: 7 }
}
