// Opens bytes that earlier releases really wrote. saved/write.stet says how they were made.
import spanindex { Index }
import ../saved/sets { Saved }
import ../v1/writer
import ./agreement
import ./plain

const first_release = embed "../saved/first/"
const second_release = embed "../saved/second/"

fn saved_bytes(version: Int, set: Saved) -> List<u8> {
  files = if version == 1 { first_release[..] } else { second_release[..] }
  (_, bytes) = files.first_where(((name, _)) => name == "{set.name}.bin") else panic("no file")
  expect bytes[7] == version
  copy bytes
}

test "bytes that an earlier release saved load as the index of the same spans" {
  set = each(Saved.all)
  index = Index.from_bytes(saved_bytes(each(1, 2), set))
  all = plain.entries(set.spans())
  expect index.entries() == all and index.size() == all.size
  for entry in all {
    agreement.expect_agreement(index, all, entry.end, entry.start)
  }
}

test "the other tests' writer of the first format writes just what the first release did" {
  set = each(Saved.all)
  expect writer.bytes_of(set.spans()) == saved_bytes(1, set)
}

test "the same spans still give the bytes that the second release saved" {
  set = each(Saved.all)
  expect Index.of(set.spans()).bytes() == saved_bytes(2, set)
}
