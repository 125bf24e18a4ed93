// Answers a query for a list of labels, by asking each label's layer and combining what they find.
import ./grouped { Grouped }
import ./merge { Bounds, each_within, wanted, wanted_rows }
import ./rules { chosen, is_first_to_start, is_in_order, is_last_to_end, is_tightest }
import ./sink { Found, Tightest }
import ./span { Entry }

// Lists the chosen spans that are within bounds.
pub fn within(grouped: Grouped, labels: [Int], bounds: Bounds) -> List<Entry> {
  claim never panics
  claim terminates
  claim result == wanted(grouped, labels, bounds) and is_in_order(result)

  var found = Found {}
  each_within(grouped, labels, bounds, edit found, (edit inner, entry) => inner.add(entry))
  proof wanted_rows(grouped, labels, bounds)
  found.entries
}

pub fn tightest(grouped: Grouped, labels: [Int], point: Int) -> Entry? {
  claim never panics
  claim terminates
  claim is_tightest(chosen(grouped.listed, labels), point, result)

  var found = Tightest.new()
  bounds = Bounds.of_point(point)
  each_within(grouped, labels, bounds, edit found, (edit inner, entry) => inner.add(entry))
  found.best
}

pub fn before(grouped: Grouped, labels: [Int], position: Int) -> Entry? {
  claim never panics
  claim terminates
  claim is_last_to_end(chosen(grouped.listed, labels), position, result)

  var best: Entry? = none
  for i, label in labels {
    invariant is_last_to_end(chosen(grouped.listed, labels[..i]), position, best)

    entry = grouped.before(label, position) else continue
    if best is not some(other) or entry.is_closer_before(other) { best = entry }
  }

  best
}

pub fn after(grouped: Grouped, labels: [Int], position: Int) -> Entry? {
  claim never panics
  claim terminates
  claim is_first_to_start(chosen(grouped.listed, labels), position, result)

  var best: Entry? = none
  for i, label in labels {
    invariant is_first_to_start(chosen(grouped.listed, labels[..i]), position, best)

    entry = grouped.after(label, position) else continue
    if best is not some(other) or entry.is_closer_after(other) { best = entry }
  }

  best
}
