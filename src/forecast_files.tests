fn read_all(texts: [Str]) -> Lines {
  var lines: Lines = Map()
  for text in texts { add_line(edit lines, text, 3) }
  lines
}

test "a line has ticks for each row or for every row, and a blank one is skipped" {
  expect read_all(["1000000,ice,0,1000000000,7", "", " \t", "1,ice,4", "1,air,5"]) == Map.of_pairs([
    ((1, :air), [5]),
    ((1, :ice), [4]),
    ((1_000_000, :ice), [0, 1_000_000_000, 7]),
  ])
}

test "a malformed line is refused" {
  expect read_all([
    each("0,ice,1", "1000001,ice,1", "+1,ice,1", " 1,ice,1", ",ice,1", "ice"),
  ]) fails :bad_interval
  expect read_all([each("1", "1,Ice,1", "1,,1")]) fails :bad_component
}

test "ticks are plain numbers in range, and there are as many as rows or one" {
  ticks = each("", "-1", "1000000001", "99999999999999999999", "1.5", "1 ", "1,2,3,")
  expect read_all(["1,ice,{ticks}"]) fails :bad_ticks
  expect read_all([each("1,ice", "1,ice,1,2", "1,ice,1,2,3,4")]) fails :bad_count
}

test "a second line for an interval and a component is refused, even if it agrees" {
  expect read_all(["5,ice,7", "6,ice,7", each("5,ice,7", "05,ice,1,2,3")]) fails :repeated
}

test "any bytes are read or refused" (line: List<u8>) {
  var lines: Lines = Map()
  add_line(edit lines, line, 3) catch _ { expect lines.is_empty() }
}
