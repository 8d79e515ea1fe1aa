import ./pages { Pages }
import ./totals { Point, Totals }

// A slice of totals, and where it starts in the stream that was cut.
pub data TotalPage { position: Size, offset: Size, totals: Totals }

// The pages of a stream of gaps from the first to the last, for a `for` to loop over.
pub type TotalPages {
  totals: Totals,
  pages: Pages,
  total: u64,  // The base plus the gaps in the pages that it has given.
}

internal fn TotalPages.of(totals: Totals, take pages: Pages) -> TotalPages {
  TotalPages { totals, pages, total: totals.base }
}

pub TotalPages is Iterator {
  fn next(edit self) -> TotalPage? {
    start = Point { place: @pages.place, total: @total }
    page = try @pages.next()
    @total += @totals.sum_between(start.place, @pages.place)
    totals = @totals.between(start, Point { place: @pages.place, total: @total })
    TotalPage { position: page.position, offset: page.offset, totals }
  }
}
