// Which puzzles from outside the book are listed at its end, and in what order.
import ./progress { Record }
import ./rules/link { Link }
import ./rules/marks { blank }
import ./stage { Stage, stage_of }

pub data Listing { name: Text, stage: Stage }

// Whether its pins make a puzzle isn't looked at here, since that takes time.
fn listing_of(name: Str, record: Record) -> Listing? {
  claim if result is some(listing) { listing.name == name }

  // A puzzle is listed just when it's under its own spelling, and is found or has a mark.
  claim (result is not none)
    == (Link.read(name) is some(link)
      and link.text() == name
      and (record.found == link.stencils or (record.marks is some(marks) and marks != blank)))

  // A lace is shown just when it's been found, and is the one that the link leads to.
  claim if result is some(listing) and Link.read(name) is some(link) {
    listing.stage == if record.found == link.stencils { :found(link.stencils) } else { :begun }
  }

  link = try Link.read(name)

  // A link only ever uses the record under its own spelling.
  if link.text() != name { return none }
  stage = stage_of(record, link.stencils)
  if stage == :new { none } else { Listing { name, stage } }
}

// Begun ones come first. Within a group, the latest comes first, and those from older saves last.
spec fn may_precede(earlier: Listing, later: Listing, recent: [Text]) -> Bool {
  if (earlier.stage == :begun) != (later.stage == :begun) { return earlier.stage == :begun }
  later_change = recent.find(later.name) else return true
  recent.find(earlier.name) is some(earlier_change) and earlier_change >= later_change
}

// `recent` has names in the order that their marks last changed. Older saves have none there.
pub fn listings_of(records: Map<Text, Record>, recent: [Text]) -> List<Listing> {
  claim every name, record in records {
    if listing_of(name, record) is some(listing) { result.has(listing) }
  }

  claim every listing in result {
    any name, record in records { listing_of(name, record) == listing }
  }

  claim every at in 1..result.size { may_precede(result[at - 1], result[at], recent) }

  var listings = List<Listing>()
  for name, record in records {
    if listing_of(name, record) is some(listing) { listings.push(listing) }
  }

  listings.sorted_by(listing => (listing.stage != :begun, -(recent.find(listing.name) else -1)))
}
