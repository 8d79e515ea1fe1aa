import ./pages { Pages }
import ./totals { Point, Totals }

// A slice of totals, and where it starts in the stream that was cut.
pub data TotalPage { position: Size, offset: Size, totals: Totals }

// The pages of a stream of gaps from the first to the last, for a `for` to loop over.
pub type TotalPages {
  pub readonly totals: Totals,
  pages: Pages,
  total: u64,  // The base plus the gaps in the pages that it has given.
}
  claim @pages.stream == @totals.stream and @total == @totals.before(@pages.place.position)

pub spec fn TotalPages.size(self) -> Int { @pages.size }

pub spec fn TotalPages.is_of(self, totals: Totals, size: Int) -> Bool {
  @totals == totals and @size() == size
}

// The bytes that it has yet to give.
pub spec fn TotalPages.rest(self) -> [u8] { @pages.rest() }

internal fn TotalPages.of(totals: Totals, take pages: Pages) -> TotalPages {
  proved require pages.stream == totals.stream, pages.place.position == 0

  TotalPages { totals, pages, total: totals.base }
}

pub TotalPages is Iterator {
  fn next(edit self) -> TotalPage? {
    claim @is_of(old @totals, (old self).size())
    claim if result is some(page) {
      @totals.stream.has_page(@size(), page.position, page.offset, page.totals.stream)
        and page.offset == @totals.stream.bytes.size - (old self).rest().size
    }

    // A page has the totals that the whole stream has there.
    claim if result is some(page) {
      @totals.has_slice(page.position, page.position + page.totals.stream.count, page.totals)
    }

    // No byte is lost or repeated.
    claim if result is some(page) {
      (old self).rest() == page.totals.stream.bytes + @rest()
    } else {
      (old self).rest().is_empty() and @rest().is_empty()
    }

    claim never allocates

    // This follows from those, but it's the form that proves that a caller's `for` ends.
    claim result is none or @rest().size < (old self).rest().size

    start = Point { place: @pages.place, total: @total }
    page = try @pages.next()
    @total += @totals.sum_between(start.place, @pages.place)
    totals = @totals.between(start, Point { place: @pages.place, total: @total })
    TotalPage { position: page.position, offset: page.offset, totals }
  }
}
