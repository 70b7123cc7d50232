// What a text means, for claims. Both formats are *rows*: lines of words, less any comment.
import ./model { Propagation, State, Step }

// True if the text has a row for each of the state's mounts, in order, and no other row.
pub spec fn lists(text: [u8], state: State) -> Bool {
  rows(lines_of(text)) == state.entry_list().map(entry => mount_row(entry.key, entry.value))
}

pub spec fn mount_row(mount: Text, propagation: Propagation) -> [[u8]] {
  match propagation {
    :shared(group) => [mount.bytes, "shared".bytes, group.bytes]
    :slave(group) => [mount.bytes, "slave".bytes, group.bytes]
    :private => [mount.bytes, "private".bytes]
  }
}

// A byte-order mark isn't part of the first line.
pub spec fn lines_of(text: [u8]) -> [[u8]] {
  all = text.line_list()
  if all.is_empty() or not all[0].starts_with("\u{feff}") { return all }
  if text.size == 3 { [] } else { [all[0][3..]] + all[1..] }
}

pub spec fn rows(lines: [[u8]]) -> [[[u8]]] {
  lines.map(line => row(line)).filter(words => not words.is_empty())
}

pub spec fn row(line: [u8]) -> [[u8]] {
  words = line.word_list()
  words[..words.find_where(word => word.starts_with("#")) else words.size]
}
