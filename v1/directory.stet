// A long list's directory, which narrowed a search to a few rows. Now it's only checked for damage.
//
// It divides the list's end offsets into buckets of equal length, and has:
//
//   offset width  the offset at which the buckets begin
//   1 byte        the log of a bucket's length
//   the rest      for each bucket, and for one past the last, the number of rows in earlier buckets.
//                 The width of these is that of the list's number of rows
//
// The first and last buckets also take whatever is beyond them.
import ../field { Width, width_for }

const rows_per_bucket = 4

type Shift = Int where 0 <= it < 64
type Buckets { origin: u64, shift: Shift, last: Size }

inline fn last_bucket(row_count: Size) -> Size { row_count / rows_per_bucket }

inline fn Buckets.find(self, offset: u64) -> Size {
  claim result <= @last

  Size(min(offset.saturating_sub(@origin) >> @shift, u64(@last)))
}

// A greater offset is never in an earlier bucket, which is why one pass finds the boundaries.
// Nothing calls this, but no other claim says it.
pub proof fn buckets_are_in_order(buckets: Buckets, a: u64, b: u64) {
  require a <= b

  claim buckets.find(a) <= buckets.find(b)
}

// Calls visit with each bucket and the number that the directory should have for it, given the
// rows' rising end offsets.
inline fn Buckets.each_boundary(
  self,
  row_count: Size,
  end: fn(Size) -> u64,
  visit: fn(Size, Size),
) {
  var done = 0
  for row in 0..=row_count {
    bucket = if row < row_count { @find(end(row)) } else { @last + 1 }
    while done <= bucket {
      visit(done, row)
      done += 1
    }
  }
}

// Where a directory is, and the facts about its list that it takes to read it.
pub data Directory { at: Size, row_count: Size, offset_width: Width }

pub inline fn Directory.size(self) -> Size {
  @offset_width + 1 + (last_bucket(@row_count) + 2) * width_for(u64(@row_count))
}

inline fn Directory.is_readable(self, bytes: [u8]) -> Bool {
  @at + @size() <= bytes.size - field.padding and Shift.of(bytes[@at + @offset_width]) is not none
}

inline fn Directory.buckets(self, bytes: [u8]) -> Buckets {
  origin = field.get(bytes, @at, @offset_width)
  Buckets { origin, shift: bytes[@at + @offset_width], last: last_bucket(@row_count) }
}

inline fn Directory.boundary(self, bytes: [u8], bucket: Size) -> u64 {
  width = width_for(u64(@row_count))
  field.get(bytes, @at + @offset_width + 1 + bucket * width, width)
}

// Whether a directory from outside is right for its rows.
pub inline fn Directory.is_sound(self, bytes: [u8], end: fn(Size) -> u64) -> Bool {
  if not @is_readable(bytes) { return false }
  var is_right = true
  @buckets(bytes).each_boundary(
    @row_count,
    row => end(row),
    (bucket, row) => { is_right &= @boundary(bytes, bucket) == u64(row) },
  )

  is_right
}
