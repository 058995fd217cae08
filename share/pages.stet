// How much the server sends at once. Any member can pile up replies and complaints, and nobody can
// delete them, so a screen that asked for them all could be stopped for good.

// Any ordinary thread fits on one page, and so does the longest reply.
pub const max_replies = 200
pub const max_sentences = 5_000

pub const max_cases = 10
pub const max_entries = 25

// Roughly how much of one entry of news is shown at once. Sixty of the longest sentences fit.
pub const max_entry_bytes = 500_000

// `earlier` and `later` count the items on the other pages.
pub data Page<T> { items: [T], earlier: Size, later: Size }

// Leaves out the first `skip` items, or starts over if there are none after those.
pub fn page_of<T>(all: [T], skip: Size, per_page: Size) -> Page<T> {
  start = if skip < all.size { skip } else { 0 }
  end = min(start + per_page, all.size)
  Page { items: all[start..end], earlier: start, later: all.size - end }
}
