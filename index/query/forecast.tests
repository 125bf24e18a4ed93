import ../../span { Span }
import ../pack

fn pages_of(starts: [Int]) -> Pages {
  Pages.of(pack.pack(starts.map(start => Span { start, end: start.checked_add(100) else start })))
}

test "among evenly spread spans, a guess is within a page of the answer" {
  pages = pages_of(List.filled_by(10_000, i => 7 * i))
  guides = Guides.of(pages)
  forecast = try Forecast.of(pages, guides)

  // The last cell runs past the last page, so its guesses fall short.
  for position in 0..forecast.scale.cell_start(forecast.scale.cell_count() - 1) by 13 {
    number = pages.bases.count_through(position) - 1
    guess = forecast.guess(position)
    expect (guess.page - number).abs() <= 1
    expect (guess.near_at - guides.near_at(number, pages.packed.header.tags)).abs() <= 256
  }
}

test "there's a guess for any position, however the spans are spread" {
  limits = [Int.min_value(), 0, Int.max_value()]
  (low, high) = (each(limits), each(limits))
  pages = pages_of(List.filled_by(9000, i => if i % 2 == 0 { low } else { high }))
  forecast = try Forecast.of(pages, Guides.of(pages))
  for position in limits {
    expect forecast.guess(position).page < pages.bases.marks.size
  }
}
