// The format of a line of /proc/PID/mountinfo:
//
//     ID PARENT DEVICE ROOT POINT OPTIONS TAG... - TYPE SOURCE OPTIONS
import system
import ./model { Propagation }
import ./wording

// `point` is escaped, so that it can be part of a name.
pub data Entry { id: Text, point: Text, shared: Text?, master: Text?, is_unbindable: Bool }

pub table Flaw | message: Str {
  too_short    | "expected six fields, any tags, and then a lone -"
  bad_id       | "the mount's ID isn't digits"
  bad_point    | "the mount point doesn't start with /"
  bad_group    | "a group isn't digits"
  two_groups   | "the mount has two peer groups, or two masters"
}

// True if the entry is what the line says.
pub spec fn says(line: [u8], entry: Entry) -> Bool {
  fields = line.parts(' ')
  any dash in 6..fields.size {
    fields[dash] == "-"
      and (every i in 6..dash { fields[i] != "-" })
      and entry.id == fields[0]
      and entry.point == escape(fields[4])
      and is_tagged(fields[6..dash], "shared:", entry.shared)
      and is_tagged(fields[6..dash], "master:", entry.master)
  }
}

// True if the tags with this prefix name just this group, or if there's neither tag nor group.
spec fn is_tagged(tags: [[u8]], prefix: [u8], group: Text?) -> Bool {
  (group is none or any tag in tags { tag.starts_with(prefix) }) and every tag in tags {
    if tag.starts_with(prefix) { group is some(number) and tag[prefix.size..] == number }
  }
}

pub spec fn Entry.is_well_formed(self) -> Bool {
  is_number(@id)
    and @point.size > 0
    and @point.bytes[0] == '/'
    and wording.fits_in_name(@point)
    and (if @shared is some(group) { is_number(group) } else { true })
    and if @master is some(group) { is_number(group) } else { true }
}

pub spec fn is_number(text: [u8]) -> Bool {
  text.size > 0 and every byte in text { '0' <= byte <= '9' }
}

pub fn parse_line(line: [u8]) -> Entry {
  claim if succeeds { says(line, result) and result.is_well_formed() }
  claim never panics

  fields = line.split(' ').list()
  if fields.size < 6 { fail Flaw.too_short }
  tag_count = fields[6..].find_where(field => field == "-") else fail Flaw.too_short
  tags = fields[6..6 + tag_count]

  id = digits(fields[0]) else fail Flaw.bad_id
  point = escape(fields[4])
  if not point.starts_with("/") { fail Flaw.bad_point }
  Entry {
    id,
    point,
    shared: find_group(tags, "shared:"),
    master: find_group(tags, "master:"),
    is_unbindable: tags.any(tag => tag == "unbindable"),
  }
}

pub fn Entry.propagation(self) -> Propagation {
  if @shared is some(group) { return :shared(group) }
  if @master is some(group) { :slave(group) } else { :private }
}

// A number stays text, since it's only ever used as a name.
fn digits(field: [u8]) -> Str? {
  claim (result is not none) == is_number(field)
  claim if result is some(number) { number == field }

  if field.is_empty() or not field.all(byte => byte.is_digit()) { none } else { field.utf8() }
}

fn find_group(tags: [[u8]], prefix: [u8]) -> Text? {
  claim if succeeds { is_tagged(tags, prefix, result) }
  claim if succeeds and result is some(group) { is_number(group) }

  var found: Text? = none
  for tag in tags {
    number = tag.strip_prefix(prefix) else continue
    group = digits(number) else fail Flaw.bad_group
    if found is some(earlier) and earlier != group { fail Flaw.two_groups }
    found = group
  }

  found
}

// The kernel escapes only spaces, tabs, line feeds and backslashes. This does the same for all else
// that a name can't contain. A byte that isn't UTF-8 is decoded as a character that's unsafe to
// print.
fn escape(point: [u8]) -> Text {
  claim wording.fits_in_name(result)

  var escaped = ""
  for c in system.decode_file_name(point).chars {
    invariant wording.fits_in_name(escaped)

    if c.is_unsafe_to_print() or c == ' ' or c == '\u{fffd}' {
      for byte in system.raw_name_bytes("{c}") { escaped.add(octal(byte)) }
    } else {
      escaped.push_char(c)
    }
  }

  escaped
}

fn octal(byte: u8) -> Text {
  claim wording.fits_in_name(result)

  "\\{byte / 64}{byte / 8 % 8}{byte % 8}"
}
