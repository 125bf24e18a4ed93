// A program that uses the package, to look up the annotations on a line of text.
import spanindex { Entry, Index, Layers, Span }

const text = "Ada Lovelace wrote to Charles Babbage.    He replied."

// A span's label is its position in this list.
const kinds: List<Text> = ["sentence", "person", "link", "highlight"]

fn label_of(kind: Str) -> Int {
  kinds.find(kind) else panic("{kind} isn't a kind of annotation")
}

fn annotate(words: Str, kind: Str) -> Span {
  start = text.find_bytes(words) else panic("the text doesn't have {words}")
  Span { start, end: start + words.size, label: label_of(kind) }
}

fn describe(entry: Entry) -> Text { "{kinds[entry.label]} \"{text[entry.start..entry.end]}\"" }

fn main() {
  built = Index.of([
    annotate("Ada Lovelace wrote to Charles Babbage.", "sentence"),
    annotate("He replied.", "sentence"),
    annotate("Ada Lovelace", "person"),
    annotate("Charles Babbage", "person"),
    annotate("Charles Babbage", "link"),
    annotate("wrote to Charles", "highlight"),
  ])

  // These bytes could be saved to a file, and loaded by another program.
  index = Index.from_bytes(copy built.bytes())

  Console.print("Overlapping \"{text[12..25]}\":")
  for entry in index.overlapping(12, 25) { Console.print("  {describe(entry)}") }

  if index.tightest(24) is some(entry) { Console.print("Tightest at 24: {describe(entry)}") }

  // No span covers the spaces between the sentences.
  if index.nearest(40, 41) is some(neighbor) {
    Console.print("Nearest to 40..41: {describe(neighbor.entry)}, across a gap of {neighbor.gap}")
  }

  // This is done once, and then serves any list of labels.
  layers = Layers.of(index)
  for used in layers.labels() { Console.print("Layer {kinds[used.label]} has {used.count}") }
  if layers.tightest(24, [label_of("sentence")]) is some(entry) {
    Console.print("Sentence at 24: {describe(entry)}")
  }
}
