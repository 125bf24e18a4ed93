// Claims that need a caller of the package to state them.
import ./spanindex { Damaged, Entry, Index, Layers }

// `each_overlapping` can't claim these itself, since a caller's closure may panic or never end.
pub fn visiting_is_safe(index: Index, start: Int, end: Int) -> Entry? {
  require start <= end
  claim never panics
  claim terminates

  var last: Entry? = none
  index.each_overlapping(start, end, entry => { last = entry })
  last
}

pub fn visiting_by_label_is_safe(layers: Layers, start: Int, end: Int, labels: [Int]) -> Entry? {
  require start <= end
  claim never panics
  claim terminates

  var last: Entry? = none
  layers.each_overlapping(start, end, labels, entry => { last = entry })
  last
}

// If saved bytes load, they load as the same index.
pub fn saving_loses_nothing(index: Index) -> Index fails Damaged {
  claim if succeeds { result.listed() == index.listed() }

  loaded = Index.from_bytes(copy index.bytes())

  // The loaded index keeps the bytes, and they settle what it lists.
  proof spanindex.the_same_bytes_list_the_same_spans(index, loaded)
  loaded
}
