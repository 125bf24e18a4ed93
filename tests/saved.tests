// Opens bytes that earlier releases really wrote. saved/write.stet says how they were made.
import codec
import sha256
import spanindex { Index, Layers }
import ../saved/sets { Saved }
import ../v1/writer
import ./agreement
import ./label_agreement
import ./plain

const first_release = embed "../saved/first/"
const second_release = embed "../saved/second/"

fn saved_bytes(version: Int, set: Saved) -> List<u8> {
  files = if version == 1 { first_release[..] } else { second_release[..] }
  (_, bytes) = files.first_where(((name, _)) => name == "{set.name}.bin") else panic("no file")
  expect bytes[7] == version
  copy bytes
}

test "bytes that an earlier release saved load as the index of the same spans" {
  set = each(Saved.all)
  index = Index.from_bytes(saved_bytes(each(1, 2), set))
  all = plain.entries(set.spans())
  expect index.entries() == all and index.size() == all.size
  for entry in all {
    agreement.expect_agreement(index, all, entry.end, entry.start)
  }
}

test "bytes that an earlier release saved can be queried by label" {
  set = each(Saved.all)
  layers = Layers.of(Index.from_bytes(saved_bytes(each(1, 2), set)))
  all = plain.entries(set.spans())
  expect layers.labels() == plain.labels(all)
  for entry in all {
    label_agreement.expect_agreement(layers, all, [entry.label, 0], entry.end, entry.start)
  }
}

test "the other tests' writer of the first format writes just what the first release did" {
  set = each(Saved.all)
  expect writer.bytes_of(set.spans()) == saved_bytes(1, set)
}

test "the same spans still give the bytes that the second release saved" {
  set = each(Saved.all)
  expect Index.of(set.spans()).bytes() == saved_bytes(2, set)
}

test "a large index has the bytes that each release gave it, and they load" {
  set_time_limit(120s)
  spans = sets.large()
  (first, second) = (writer.bytes_of(spans), copy Index.of(spans).bytes())
  expect digest(first) == "c7ac193dbced1f9727686cdeeceb6b45f1cfb4ff7fdac8f6e261fdf33cf7140f"
  expect digest(second) == "aa5f6a694c08a72bf90edb78d77b7f64bbe934e4d5242a7a719e1d1f8b1fbdff"
  expect Index.from_bytes(first).bytes() == second
  expect Index.from_bytes(second).entries() == plain.entries(spans)
}

fn digest(bytes: [u8]) -> Text { codec.hex(sha256.sha256(bytes)) }
