import ../../sink
import ../../span { Span }
import ../../tests/samples { Shape }
import ../pack

// Every guide has to list just the rows of earlier pages that end after its page's base.
fn checked_guides(spans: [Span]) -> Guides {
  pages = Pages.of(pack.pack(spans))
  guides = Guides.of(pages)
  format = pages.packed.header.tags
  var open = List<Entry>()
  for number, base in pages.bases.marks {
    open.retain(entry => entry.end > base)
    if guides.pages[number].is_present() {
      (far, near) = guides.open(pages, number, base)
      var listed = sink.Found { entries: far.entries.list() }
      near.each(format, near.used, edit listed, (edit inner, entry) => inner.add(entry))
      expect listed.entries == open

      next_base = pages.bases.marks.get(number + 1) else Int.max_value()
      is_steady = far.entries.all(entry => entry.length() > 65_535 and entry.end > next_base)
      expect far.is_steady == is_steady
    }

    page = pages.packed.page(number)
    for row in 0..page.row_count { open.push(pages.packed.entry(page, row)) }
  }

  guides
}

fn words(count: Size) -> List<Span> {
  List.filled_by(count, i => samples.span(10 * i, 10 * i + 25))
}

test "a guide lists the open spans" (shape: Shape, count: u8, seed: Int) {
  _ = checked_guides(samples.shaped(shape, 4 * Int(count), seed))
}

test "every page has a guide under a few long spans, unless one of them starts on it" {
  long = [samples.span(-5, 1 << 40), samples.span(100_003, 200_000), samples.span(300_003, 370_000)]
  guides = checked_guides(words(40_000) + long)
  expect guides.sections.size == 2
  expect guides.pages.count(guide => not guide.is_present()) == 3
  expect guides.lists.far.size < 20
}

test "a page has no guide if many far spans end on it, and the pages around it keep theirs" {
  count = each(64, 65)
  long = List.filled_by(count, i => samples.span(i - 100_000, 5000))
  guides = checked_guides(long + words(1000))

  // The first few pages are wide, since they have the long spans.
  expect guides.pages.count(guide => guide.is_narrow() and not guide.is_present()) == count - 64
}

test "a section stops making guides before they grow large" {
  // So many are open that some are far, and those change on every page.
  crowd = List.filled_by(each(40, 400) * 32, i => samples.span(i, i + 1000))
  guides = checked_guides(crowd)
  expect guides.pages[1].is_present() and not guides.pages[guides.pages.size - 1].is_present()
  expect guides.lists.far.size <= max_far_work
}

test "a section stops making guides when it runs out of far lists" {
  guides = checked_guides(List.filled_by(300 * 32, i => samples.span(i, i + 34)))
  expect guides.lists.far_lists.size == max_far_lists

  // The first two pages share an empty list, and each of the others needs its own.
  expect guides.pages.count(guide => guide.is_present()) == max_far_lists + 1
}
