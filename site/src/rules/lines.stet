// Finds the line of pasted text that a fault is on.

// Lines count from 1. `start` and `end` are the bytes to mark, from the start of that line.
pub data Fault { line: Int, start: Int, end: Int }

// It runs from the byte at fault to the end of its line, or is the whole line if there's nothing
// left of that. A fault at the very end is put on the last line that isn't blank.
pub fn fault_at(offset: Int, text: Str) -> Fault {
  at = min(offset, text.trim_end().size)
  line_start = text.bytes[..at].find_last('\n').map(it => it + 1) else 0
  line_end = at + (text.bytes[at..].find('\n') else text.size - at)
  Fault {
    line: 1 + text.bytes[..at].count(it => it == '\n'),
    start: if at == line_end { 0 } else { at - line_start },
    end: line_end - line_start,
  }
}

expect fault_at(7, "M0 0\nL x 9\nZ") == Fault { line: 2, start: 2, end: 5 }
expect fault_at(10, "M0 0\nL 9\n\n") == Fault { line: 2, start: 0, end: 3 }
