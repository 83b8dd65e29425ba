test "a malformed request is told what's wrong with it" {
  expect parse(each("", "cut 1 20", "GET / HTTP/1.1")) fails :unknown
  expect parse([0xff]) fails :unknown
  expect parse(each("CUT", "CUT 1", "CUT 1 2 3")) fails :args
  expect parse(each("CUT 0 1", "CUT 1000000000 1", "CUT 1 0", "CUT 1 1001", "CUT 1 -1")) fails :bad
  expect parse("CUT 1 99999999999999999999") fails :bad
  expect parse(each("OPERATOR ann", "REMOVE ann", "CREW now")) fails :args
  expect parse(
    each("IN Ann", "IN -", "IN a=b", "IN {"a".repeat(33)}", "MACHINE m1 pocket")
  ) fails :bad
}

test "a request with the wrong shape is told so, even if its arguments are malformed too" {
  request = each("IN Ann Bo", "TAKE Ann 0 0 0", "REMOVE BUNDLE 0", "SCRAP Ann 0 bodies 1 of 2")
  expect parse(request) fails :args
}

test "no line makes the parser panic" (line: List<u8>) {
  _ = parse(line) catch _ { return }
}
