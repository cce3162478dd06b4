// Changes the kinds of lines. A merge is a change of one line, and a step of joining by sets is one
// or two changes of whole sets. Claims about either are stated with `changed` and `all_changed`.

import ./framework { Kind, Line }

// A change of some lines, all to one kind.
pub data Change { lines: List<Size>, kind: Kind }

pub fn make(edit lines: [Line], change: Change) {
  claim lines == changed(old lines, change)

  for at, line in change.lines {
    invariant lines.size == (old lines).size and every i, was in old lines {
      lines[i] == if change.lines[..at].has(i) { Line { ..was, kind: change.kind } } else { was }
    }

    lines[line].kind = change.kind
  }
}

pub spec fn Change.has(self, line: Int) -> Bool {
  any own in @lines { own == line }
}

// The lines after a change.
pub spec fn changed(lines: [Line], change: Change) -> [Line] {
  claim result.size == lines.size
  claim every i, line in lines {
    result[i] == if change.has(i) { Line { ..line, kind: change.kind } } else { line }
  }

  last = lines.last() else return lines
  kind = if change.has(lines.size - 1) { change.kind } else { last.kind }
  changed(lines[..lines.size - 1], change) + [Line { ..last, kind }]
}

// The lines after a series of changes.
pub spec fn all_changed(lines: [Line], series: [Change]) -> [Line] {
  claim result.size == lines.size
  claim every i, line in lines {
    result[i] == Line { ..line, kind: result[i].kind }
      and (result[i] == line or any change in series { change.has(i) })
  }

  last = series.last() else return lines
  changed(all_changed(lines, series[..series.size - 1]), last)
}
