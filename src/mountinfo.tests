import ./listing

fn with_tags(tags: Str) -> Entry { parse_line("31 22 8:2 / /srv rw {tags}- ext4 /dev/sda2 rw") }

test "a line gives its ID, its point and its groups" {
  expect with_tags("shared:6 master:5 ")
    == Entry { id: "31", point: "/srv", shared: "6", master: "5", is_unbindable: false }
  expect with_tags("unbindable ").is_unbindable
}

test "shared comes before master, and no other tag counts" {
  expect with_tags(each("shared:6 ", "master:5 shared:6 ", "#x shared:6 ")).propagation()
    == :shared("6")
  expect with_tags(each("master:5 ", "future:9 master:5 propagate_from:x ")).propagation()
    == :slave("5")
  expect with_tags(each("", "unbindable ", "unshared:1 shared -x ")).propagation() == :private
}

test "only what's between the sixth field and the next lone dash is a tag" {
  line = each(
    "1 0 0:1 / / rw - tmpfs shared:7 rw",
    "1 0 0:1 / / rw - tmpfs shared:7 - rw",
    "1 0 0:1 shared:7 / master:7 -",
  )
  expect parse_line(line).propagation() == :private
  expect parse_line("1 - - - / - shared:7 -").propagation() == :shared("7")
}

test "only single spaces separate fields" {
  expect parse_line("1 0 0:1  /a\tb\r\u{c} rw - tmpfs  rw").point == `/a\011b\015\014`
}

test "a number may be too large for any integer" {
  huge = "9".repeat(40)
  entry = parse_line("{huge} 0 0:1 / / rw master:{huge} -")
  expect entry.id == huge and entry.master == huge
}

test "a flawed line is refused" {
  expect parse_line(
    each(" ", "# comment", "1 0 0:1 / / rw", "1 0 0:1 / / - tmpfs x rw")
  ) fails Flaw.too_short
  expect parse_line("{each("", "x", "+1", "-1", "٣")} 0 0:1 / / rw -") fails Flaw.bad_id
  expect parse_line("1 0 0:1 / {each("", "srv", `\057`)} rw -") fails Flaw.bad_point
  expect with_tags(
    each("shared: ", "shared:g ", "master:+1 ", "shared:1 master:1:2 ")
  ) fails Flaw.bad_group
  expect with_tags(each("shared:1 shared:2 ", "master:1 master:2 ")) fails Flaw.two_groups
}

test "a point is escaped byte by byte, and only where a name needs it" {
  expect escape(`/my\040café#:`) == `/my\040café#:`
  expect escape("/\u{0}\u{1b}\u{7f}\u{85}") == `/\000\033\177\302\205`
  expect escape("/\u{202e}\u{fffd}\u{10fee9}") == `/\342\200\256\357\277\275\364\217\273\251`
  expect escape(['/', 0xe9, 'x', 0xe2, 0x82]) == `/\351x\342\202`
}

// Undoes `escape`, for a point that had no backslash.
fn unescape(point: Str) -> List<u8> {
  pieces = point.split('\\').list()
  var bytes = copy pieces[0].bytes
  for piece in pieces[1..] {
    bytes.push(u8(piece[..3].parse_digits(8) else panic("{piece} isn't octal")))
    bytes.extend(piece[3..])
  }

  bytes
}

fn is_name(name: Str) -> Bool {
  state = listing.parse_snapshot("{name} private") catch _ { return false }
  state.has(name)
}

test "any point becomes a name that loses nothing, and a name stays as it is" (
  text: Text,
  tail: List<u8>,
) {
  point = concat(["/", text, tail]).filter(byte => byte != ' ' and byte != '\\')
  expect is_name(escape(point)) and unescape(escape(point)) == point
  if point.utf8() is some(name) and is_name(name) { expect escape(point) == name }
}
