// A second copy of an index's spans, for queries by label. The rows of one label are side by side,
// in the order that queries list them in.
import parallel
import ./column { Column }
import ./span { Entry, LabelCount }

pub type Grouped {
  // The labels in use, from lowest to highest.
  labels: Column,
  // Each label's first row, and then the number of rows.
  firsts: Column,
}

pub fn Grouped.of(take entries: List<Entry>) -> Grouped {
  var rows = entries
  parallel.sort_with(edit rows, (a, b) => is_grouped_before(a, b))
  (labels, firsts) = directory(rows)
  Grouped { labels, firsts }
}

inline fn is_grouped_before(a: Entry, b: Entry) -> Bool {
  a.label < b.label or (a.label == b.label and a.precedes(b))
}

fn directory(rows: [Entry]) -> (Column, Column) {
  var labels = List<Int>(), firsts = List<Int>()
  for i, row in rows {
    if labels.last() != row.label {
      labels.push(row.label)
      firsts.push(i)
    }
  }

  firsts.push(rows.size)
  (Column.of(labels), Column.of(firsts))
}

pub fn Grouped.counts(self) -> List<LabelCount> {
  List.filled_by(@labels.size, n => {
    LabelCount { label: @labels.at(n), count: @firsts.at(n + 1) - @firsts.at(n) }
  })
}
