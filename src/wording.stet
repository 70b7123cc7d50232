// What a text means, for claims. Both formats are *rows*: lines of words, less any comment.
import ./model { Propagation, State, Step }

// True if the text has a row for each of the state's mounts, in order, and no other row.
pub spec fn lists(text: [u8], state: State) -> Bool {
  rows(lines_of(text)) == state.entry_list().map(entry => mount_row(entry.key, entry.value))
}

pub spec fn mount_row(mount: Text, propagation: Propagation) -> [[u8]] {
  match propagation {
    :shared(group) => [mount.bytes, "shared".bytes, group.bytes]
    :slave(group) => [mount.bytes, "slave".bytes, group.bytes]
    :private => [mount.bytes, "private".bytes]
  }
}

// True if each name could be written in a list.
pub spec fn has_good_names(state: State) -> Bool {
  every mount, propagation in state { is_good_entry(mount, propagation) }
}

pub spec fn is_good_entry(mount: Text, propagation: Propagation) -> Bool {
  match propagation {
    :shared(group) | :slave(group) => is_name(mount) and is_name(group)
    :private => is_name(mount)
  }
}

pub spec fn is_name(name: Str) -> Bool {
  is_word(name) and every c in name.chars { not c.is_unsafe_to_print() and c != '\u{fffd}' }
}

pub spec fn is_word(word: [u8]) -> Bool {
  word.size > 0 and word[0] != '#' and every byte in word { not byte.is_space() }
}

// A byte-order mark isn't part of the first line.
pub spec fn lines_of(text: [u8]) -> [[u8]] {
  all = text.line_list()
  if all.is_empty() or not all[0].starts_with("\u{feff}") { return all }
  if text.size == 3 { [] } else { [all[0][3..]] + all[1..] }
}

pub spec fn rows(lines: [[u8]]) -> [[[u8]]] {
  lines.map(line => row(line)).filter(words => not words.is_empty())
}

pub spec fn row(line: [u8]) -> [[u8]] {
  words = line.word_list()
  words[..words.find_where(word => word.starts_with("#")) else words.size]
}

pub proof fn next_row(lines: [[u8]], at: Int) {
  require 0 <= at < lines.size, not row(lines[at]).is_empty()
  claim rows(lines).get(rows(lines[..at]).size) == row(lines[at])

  prove rows(lines) == rows(lines[..at]) + [row(lines[at])] + rows(lines[at + 1..])
}
