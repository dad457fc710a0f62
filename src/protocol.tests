test "an asset's name is a plain path of up to 255 bytes" {
  name = each("a", "sc12/take3/0001.exr", "sets/kitchen..v2.ply", "x".repeat(255))
  expect parse_asset(name) == name
}

test "a path that leaves the storage, or has a plainer spelling, is rejected" {
  name = each("/etc/passwd", "../a", "a/../b", "./a", "a//b", "a/", "a\\b", "é", "x".repeat(256))
  expect parse("REGISTER {name}") fails :invalid
}

test "a malformed id or workstation's name is rejected, and isn't cut down to fit" {
  long = "a".repeat(65)
  expect parse(
    each("RELEASE {long}", "WRAP / {long}", "RETIRE {long}", "RETIRE Ann", "PASS frame a/b")
  ) fails :invalid
}

test "a folder is an asset's name and a slash, or a slash alone" {
  folder = each("/", "ep1/", "ep1/sh1/", "x".repeat(255) + "/")
  expect parse_folder(folder) == folder
  word = each("ep1", "ep1//", "//", "/ep1/", "./", "ep1/../", "a\\b/", "x".repeat(256) + "/")
  expect parse("{each("UNUSED", "CONDEMNED", "SPACE", "SWEEP")} {word}") fails :invalid
  expect parse("WRAP {word} 1") fails :invalid
}

test "a size is 1 to 15 decimal digits" {
  expect parse_size(each("0", "000000000000000")) == 0
  expect parse_size("999999999999999") == 999_999_999_999_999
  word = each("-1", "-0", "+5", "1.5", "1e3", "1_000", "0x10", "1000000000000000", "0".repeat(16))
  expect parse("SIZE frame {word}") fails :invalid
}

test "a line that isn't a command is rejected" {
  expect parse(
    each("", "HELLO", "register a", "REGISTER", "REGISTER a b", "READY ann", "WRAP a/")
  ) fails :syntax
  expect parse([0xff]) fails :syntax
}

test "no line makes the parser panic" (line: List<u8>) {
  _ = parse(line) catch _ {}
}
