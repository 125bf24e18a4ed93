// Claims that need a caller of the package to state them.
import ./spanindex { Entry, Index }

// `each_overlapping` can't claim these itself, since a caller's closure may panic or never end.
pub fn visiting_is_safe(index: Index, start: Int, end: Int) -> Entry? {
  require start <= end
  claim never panics
  claim terminates

  var last: Entry? = none
  index.each_overlapping(start, end, entry => { last = entry })
  last
}
