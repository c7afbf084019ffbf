// Cuts a supply's quantities into parts, for the first search to rank.
import ../candidates { Candidate, Offer }

// Some of a supply's quantities. It's ranked as if each case of extra room in the ship's month
// saved `rate`, which is the candidate's `case_saving` except in a first or a last crate.
pub data Part { candidate: Candidate, rate: Int }

pub fn Part.ranks_before(self, other: Part) -> Bool {
  @rate * other.candidate.case_volume > other.rate * @candidate.case_volume
}

// Returns its quantities in parts that can be ranked apart, each saving no more for a litre than
// the one before. A first crate may hold cases that need no extra room, and a last one may hold
// cases that spare no flight, so those two have parts of their own. Each part starts at the
// quantity where the one before ends, and counts its saving and its room from there.
pub fn of(whole: Candidate) -> List<Part> {
  (least, most) = (whole.offers[0].least, whole.cheapest())
  if whole.cases_per_crate == 1 or whole.case_saving <= 0 or least == most { return [plain(whole)] }

  // If more may fit where fewer don't, no quantity can be made to wait for a smaller one.
  if whole.may_free.any(volume => volume > 0) { return [plain(whole)] }

  second = within(whole, least + whole.cases_per_crate, most)[0].least
  var first = choice_of_two(whole, least, second)
  if second == most { return [first] }

  middle = within(whole, second, most - whole.cases_per_crate)
  var last = choice_of_two(whole, middle[middle.size - 1].most, most)

  // Flights that shift could otherwise put these out of order.
  first.rate = max(first.rate, whole.case_saving)
  last.rate = min(last.rate, whole.case_saving)
  [first, plain(Candidate { ..whole, offers: from_the_least(middle) }), last]
}

fn plain(take candidate: Candidate) -> Part { Part { rate: candidate.case_saving, candidate } }

// The rate is rounded up, since the search's bounds rest on it.
fn choice_of_two(whole: Candidate, fewer: Int, more: Int) -> Part {
  offers = from_the_least(within(whole, fewer, fewer) + within(whole, more, more))
  rate = offers[1].saving.ceil_div(offers[1].extra_cases(more, 0))
  Part { candidate: Candidate { ..whole, offers }, rate }
}

fn within(whole: Candidate, fewest: Int, most: Int) -> List<Offer> {
  whole.offers.filter(offer => offer.most >= fewest and offer.least <= most).map(offer => {
    least = max(offer.least, fewest)
    Offer { ..offer, least, most: min(offer.most, most), saving: whole.saving(offer, least) }
  })
}

// Returns what these save and hold beyond what the least of them does.
fn from_the_least(offers: [Offer]) -> List<Offer> {
  start = offers[0]
  offers.map(offer => Offer {
    ..offer,
    saving: offer.saving - start.saving,
    shift: List.filled_by(
      offer.shift.size,
      month => offer.shift[month] - start.extra_cases(start.least, month),
    ),
  })
}
