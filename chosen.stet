// Answers a query for a list of labels, by asking each label's layer and combining what they find.
import ./grouped { Grouped }
import ./span { Entry }

pub fn before(grouped: Grouped, labels: [Int], position: Int) -> Entry? {
  var best: Entry? = none
  for label in labels {
    entry = grouped.before(grouped.layer(label), position) else continue
    if best is not some(other) or entry.is_closer_before(other) { best = entry }
  }

  best
}

pub fn after(grouped: Grouped, labels: [Int], position: Int) -> Entry? {
  var best: Entry? = none
  for label in labels {
    entry = grouped.after(grouped.layer(label), position) else continue
    if best is not some(other) or entry.is_closer_after(other) { best = entry }
  }

  best
}
