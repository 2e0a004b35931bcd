// Which puzzles from outside the book are listed at its end, and in what order.
import ./progress { Record }
import ./rules/link { Link }
import ./rules/stencils { Stencils }

// A puzzle that's been found has its lace. One that's only begun has none.
pub data Listing { name: Text, lace: Stencils? }

// Whether its pins make a puzzle isn't looked at here, since that takes time.
fn listing_of(name: Str, record: Record) -> Listing? {
  link = try Link.read(name)

  // A link only ever uses the record under its own spelling.
  if link.text() != name { return none }

  // A save may have been written by hand, so its lace only counts if it's the puzzle's own.
  if record.found == link.stencils { return Listing { name, lace: link.stencils } }
  marks = try record.marks
  if marks.any(mark => mark != :open) { Listing { name, lace: none } } else { none }
}

// `recent` has names in the order that their marks last changed. Older saves have none there.
pub fn listings_of(records: Map<Text, Record>, recent: [Text]) -> List<Listing> {
  var listings = List<Listing>()
  for name, record in records {
    if listing_of(name, record) is some(listing) { listings.push(listing) }
  }

  listings.sorted_by(listing => (listing.lace is not none, -(recent.find(listing.name) else -1)))
}
