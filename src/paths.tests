import printf

expect StoragePath.read("//data///run 1//a.root") == "/data/run 1/a.root"
expect StoragePath.read("/data/") == "/data"
expect StoragePath.read("/") == ""
expect StoragePath.read("/data/..a/.b") == "/data/..a/.b"

expect StoragePath.read("data/a") fails :not_absolute
expect StoragePath.read("") fails :not_absolute
expect StoragePath.read("/data/../a") fails :dot_name
expect StoragePath.read("/data/./a") fails :dot_name
expect StoragePath.read("/data/a\t1024") fails :unprintable
expect StoragePath.read("/data/a ") fails :trailing_blank

expect StoragePath("/data/a").is_inside("/data")
expect StoragePath("/data").is_inside("")
expect not StoragePath("/data2/a").is_inside("/data")
expect not StoragePath("/data").is_inside("/data")

expect StoragePath("/store/mc/a").moved("/store", "/pnfs/cms") == "/pnfs/cms/mc/a"
expect StoragePath("/store/a").moved("/store", "") == "/a"

expect StoragePath("/data/a").parent() == StoragePath("/data")
expect StoragePath("/data").parent() == StoragePath("")
expect StoragePath("").parent() is none

// Otherwise an orphan's line could name some other file.
test "a path that's accepted is printed exactly" (name: Text, char: Char) {
  path = StoragePath.read("/{name}{char}/a") catch _ { return }
  expect printf.replace_control_chars(Text(path)) == Text(path)
}

expect StoragePath.read("/a{each("\x7f", "\u{85}", "\u{2028}", "\u{202e}")}b") fails :unprintable

expect StoragePath("/data/run 1/a.root").file_name() == "a.root"
expect StoragePath("/data").file_name() == "data"
expect StoragePath("").file_name() == ""
