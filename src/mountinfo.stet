// The format of a line of /proc/PID/mountinfo:
//
//     ID PARENT DEVICE ROOT POINT OPTIONS TAG... - TYPE SOURCE OPTIONS
import system
import ./model { Propagation }

// `point` is escaped, so that it can be part of a name.
pub data Entry { id: Text, point: Text, shared: Text?, master: Text?, is_unbindable: Bool }

pub table Flaw | message: Str {
  too_short    | "expected six fields, any tags, and then a lone -"
  bad_id       | "the mount's ID isn't digits"
  bad_point    | "the mount point doesn't start with /"
  bad_group    | "a group isn't digits"
  two_groups   | "the mount has two peer groups, or two masters"
}

pub fn parse_line(line: [u8]) -> Entry {
  fields = line.split(' ').list()
  if fields.size < 6 { fail Flaw.too_short }
  tag_count = fields[6..].find_where(field => field == "-") else fail Flaw.too_short
  tags = fields[6..6 + tag_count]

  id = digits(fields[0]) else fail Flaw.bad_id
  if not fields[4].starts_with("/") { fail Flaw.bad_point }
  Entry {
    id,
    point: escape(fields[4]),
    shared: find_group(tags, "shared:"),
    master: find_group(tags, "master:"),
    is_unbindable: tags.any(tag => tag == "unbindable"),
  }
}

pub fn Entry.propagation(self) -> Propagation {
  if @shared is some(group) { return :shared(group) }
  if @master is some(group) { :slave(group) } else { :private }
}

// A number stays text, since it's only ever used as a name.
fn digits(field: [u8]) -> Str? {
  if field.is_empty() or not field.all(byte => byte.is_digit()) { none } else { field.utf8() }
}

fn find_group(tags: [[u8]], prefix: [u8]) -> Text? {
  var found: Text? = none
  for tag in tags {
    number = tag.strip_prefix(prefix) else continue
    group = digits(number) else fail Flaw.bad_group
    if found is some(earlier) and earlier != group { fail Flaw.two_groups }
    found = group
  }

  found
}

// The kernel escapes only spaces, tabs, line feeds and backslashes. This does the same for all else
// that a name can't contain. A byte that isn't UTF-8 is decoded as a character that's unsafe to
// print.
fn escape(point: [u8]) -> Text {
  var escaped = ""
  for c in system.decode_file_name(point).chars {
    if c.is_unsafe_to_print() or c == '\u{fffd}' {
      for byte in system.raw_name_bytes("{c}") { escaped.add("\\{Int(byte).to_radix(8, 3)}") }
    } else {
      escaped.push_char(c)
    }
  }

  escaped
}
