// What a text means, for claims. Both formats are *rows*: lines of words, less any comment.
import ./model { Propagation, State, Step }
import ./ties { Ties }

// True if the text has a row for each of the state's mounts, in order, and no other row.
pub spec fn lists(text: [u8], state: State) -> Bool {
  rows(lines_of(text)) == state.entry_list().map(entry => mount_row(entry.key, entry.value))
}

pub spec fn mount_row(mount: Text, propagation: Propagation) -> [[u8]] {
  match propagation {
    :shared(group) => [mount.bytes, "shared".bytes, group.bytes]
    :slave(group) => [mount.bytes, "slave".bytes, group.bytes]
    :private => [mount.bytes, "private".bytes]
  }
}

// True if the text has a row for each step, in order, and no other row.
pub spec fn spells(text: [u8], steps: [Step]) -> Bool {
  rows(lines_of(text)) == steps.map(step => step_row(step))
}

pub spec fn step_row(step: Step) -> [[u8]] {
  match step.action {
    :share(group) => ["share".bytes, step.mount.bytes, group.bytes]
    :slave => ["slave".bytes, step.mount.bytes]
    :private => ["private".bytes, step.mount.bytes]
  }
}

// A line for each step, with a heading before the first, and before each whose table isn't that of
// the step above it.
pub spec fn headed(steps: [Step]) -> [u8] {
  step = steps.last() else return []
  above = steps[..steps.size - 1]
  is_new = not (above.last() is some(other) and table_of(other.mount) == table_of(step.mount))
  heading = if is_new { "# ".bytes + table_of(step.mount) + "\n" } else { [] }
  headed(above) + heading + step_line(step) + "\n"
}

pub spec fn step_line(step: Step) -> [u8] {
  match step.action {
    :share(group) => "share ".bytes + step.mount + " " + group
    :slave => "slave ".bytes + step.mount
    :private => "private ".bytes + step.mount
  }
}

// tables.stet shows that this is the label of the table that the mount was read from.
pub spec fn table_of(mount: [u8]) -> [u8] { mount[..mount.find_or_end(':')] }

pub spec fn is_good_step(step: Step) -> Bool {
  is_word(step.mount) and if step.action is :share(group) { is_word(group) } else { true }
}

// True if each name could be written in a list.
pub spec fn has_good_names(state: State) -> Bool {
  every mount, propagation in state { is_good_entry(mount, propagation) }
}

// True if each feed could be written in a comment.
pub spec fn has_good_groups(ties: Ties) -> Bool {
  every group: Text {
    if ties.feeders.get(group) is some(feeder) { is_word(group) and is_word(feeder) }
  }
}

pub spec fn is_good_entry(mount: Text, propagation: Propagation) -> Bool {
  match propagation {
    :shared(group) | :slave(group) => is_name(mount) and is_name(group)
    :private => is_name(mount)
  }
}

pub spec fn is_name(name: Str) -> Bool {
  is_word(name) and every c in name.chars { not c.is_unsafe_to_print() and c != '\u{fffd}' }
}

// True if the text may come after the first character of a name.
pub spec fn fits_in_name(text: Str) -> Bool {
  (every byte in text.bytes { not byte.is_space() })
    and every c in text.chars { not c.is_unsafe_to_print() and c != '\u{fffd}' }
}

pub spec fn is_word(word: [u8]) -> Bool {
  word.size > 0 and word[0] != '#' and every byte in word { not byte.is_space() }
}

// A byte-order mark isn't part of the first line.
pub spec fn lines_of(text: [u8]) -> [[u8]] {
  all = text.line_list()
  if all.is_empty() or not all[0].starts_with("\u{feff}") { return all }
  if text.size == 3 { [] } else { [all[0][3..]] + all[1..] }
}

pub spec fn rows(lines: [[u8]]) -> [[[u8]]] {
  lines.map(line => row(line)).filter(words => not words.is_empty())
}

pub spec fn row(line: [u8]) -> [[u8]] {
  words = line.word_list()
  words[..words.find_where(word => word.starts_with("#")) else words.size]
}

// The rest is the proof.

pub proof fn next_row(lines: [[u8]], at: Int) {
  require 0 <= at < lines.size, not row(lines[at]).is_empty()
  claim rows(lines).get(rows(lines[..at]).size) == row(lines[at])
}

// True if a line can be added to the text, and it has no byte-order mark.
pub spec fn is_whole_lines(text: [u8]) -> Bool {
  text.size == 0 or (text[0] < 128 and text[text.size - 1] == '\n')
}

// True if the line has just these words, with nothing but spaces between them.
pub spec fn is_line_of(line: [u8], words: [[u8]]) -> Bool {
  line.word_list() == words
    and words.size > 0
    and (every word in words { is_word(word) })
    and every byte in line { byte != '\n' and byte != '\r' }
}

pub proof fn two_words(first: [u8], gap: [u8], second: [u8]) {
  require is_word(first), is_gap(gap), is_word(second)
  claim is_line_of(first + gap + second, [first, second])
}

pub proof fn three_words(first: [u8], gap: [u8], second: [u8], third: [u8]) {
  require is_word(first), is_gap(gap), is_word(second), is_word(third)
  claim is_line_of(first + gap + second + " " + third, [first, second, third])

  word_before(first, gap, second + " " + third, [second, third])
}

pub spec fn is_gap(gap: [u8]) -> Bool {
  gap.size > 0 and every byte in gap { byte == ' ' }
}

proof fn word_before(word: [u8], gap: [u8], line: [u8], words: [[u8]]) {
  require is_word(word), is_gap(gap), is_line_of(line, words)
  claim is_line_of(word + gap + line, [word] + words)
}

// True if the text is empty, or is a comment that can follow a line's words.
pub spec fn is_comment(text: [u8]) -> Bool {
  (text.size == 0 or (text.size > 2 and text[0] == ' ' and text[1] == ' ' and text[2] == '#'))
    and every byte in text { byte != '\n' and byte != '\r' }
}

pub proof fn add_row(text: [u8], line: [u8], comment: [u8], words: [[u8]]) {
  require is_whole_lines(text), is_line_of(line, words), text.size > 0 or line[0] < 128
  require is_comment(comment)
  claim rows(lines_of(text + line + comment + "\n")) == rows(lines_of(text)) + [words]

  add_line(text, line + comment)
  prove lines_of(text) == text.line_list()
  prove lines_of(text + line + comment + "\n") == (text + line + comment + "\n").line_list()
  comment_adds_no_word(line, comment, words)
}

pub proof fn add_heading(text: [u8], label: [u8]) {
  require is_whole_lines(text), every byte in label { not byte.is_space() }
  claim rows(lines_of(text + "# " + label + "\n")) == rows(lines_of(text))

  line = "# ".bytes + label
  add_line(text, line)
  prove lines_of(text) == text.line_list()
  prove lines_of(text + line + "\n") == (text + line + "\n").line_list()
  prove line.word_list().size > 0 and line.word_list()[0].starts_with("#")
}

proof fn comment_adds_no_word(line: [u8], comment: [u8], words: [[u8]]) {
  require is_line_of(line, words), is_comment(comment)
  claim row(line + comment) == words

  if comment.size > 0 {
    prove comment.word_list().size > 0 and comment.word_list()[0].starts_with("#")
  }
}

pub proof fn ascii_fits(text: Str) {
  require every byte in text.bytes { ' ' < byte < 127 }
  claim fits_in_name(text)
}

proof fn add_line(text: [u8], line: [u8]) {
  require text.size == 0 or text[text.size - 1] == '\n'
  require every byte in line { byte != '\n' and byte != '\r' }
  decreases text.size
  claim (text + line + "\n").line_list() == text.line_list() + [line]

  if text.size > 0 {
    end = text.find_or_end('\n')
    add_line(text[end + 1..], line)
  }
}

// A text whose every line starts with # has no rows.
pub proof fn only_comments(text: [u8]) {
  require every i in 0..text.size { text[i] == '#' or (i > 0 and text[i - 1] != '\n') }
  decreases text.size
  claim rows(text.line_list()).is_empty(), lines_of(text) == text.line_list()

  end = text.find_or_end('\n')
  if end < text.size { only_comments(text[end + 1..]) }
}
