// Finds the cheapest way to give journeys their own trips, when a journey may also go without.
//
// This is the Hungarian method, by shortest augmenting paths. graph.min_cost_assignment needs a
// cost for every pair, but a journey fits only a handful of a survey's trips, and here a search
// visits only those that are in contention.

// Journeys and trips are known by their positions.
pub type Matching { pub readonly trip_of: List<Size?>, pub readonly journey_of: List<Size?> }
  // The two lists always agree, so neither a journey nor a trip is used twice.
  claim is_mirrored(@trip_of, @journey_of) and is_mirrored(@journey_of, @trip_of)

pub spec fn is_mirrored(links: [Size?], back: [Size?]) -> Bool {
  every from in 0..links.size {
    if links[from] is some(to) { to < back.size and back[to] == from }
  }
}

fn Matching.release(edit self, journey: Size) {
  if @trip_of[journey] is some(trip) {
    @journey_of[trip] = none
    @trip_of[journey] = none
  }
}

// Whatever either one was paired with before is left without a partner.
fn Matching.assign(edit self, journey: Size, trip: Size) {
  @release(journey)
  if @journey_of[trip] is some(rival) { @release(rival) }
  @trip_of[journey] = trip
  @journey_of[trip] = journey
}

pub data Offer { trip: Size, cost: Int }

// What one journey could be. It has at most one offer for each trip.
pub data Choices { offers: List<Offer>, cost_of_none: Int }

// A move in a search: `journey` takes `trip`, or goes without.
data Move { total: Int, journey: Size, trip: Size? }

pub fn cheapest(journeys: [Choices], trip_count: Size) -> Matching {
  var matching = Matching {
    trip_of: List.filled(journeys.size, none),
    journey_of: List.filled(trip_count, none),
  }

  // At these prices, every journey that's been placed has the choice that's cheapest for it.
  var prices = List.filled(trip_count, 0)
  for newcomer in 0..journeys.size {
    (last, reached) = search(newcomer, journeys, matching, prices)
    for trip, move in reached { prices[trip] += last.total - move.total }

    var move = last
    loop {
      vacated = matching.trip_of[move.journey]
      if move.trip is some(trip) {
        matching.assign(move.journey, trip)
      } else {
        matching.release(move.journey)
      }

      move = reached.get(vacated else break) else panic("the search came through this trip")
    }
  }

  matching
}

// Finds the cheapest chain in which the newcomer takes a trip, its holder takes another, and so on,
// until one takes a free trip or goes without. Returns that last move, and the best move into each
// occupied trip that was reached on the way.
fn search(
  newcomer: Size,
  journeys: [Choices],
  matching: Matching,
  prices: [Int],
) -> (Move, Map<Size, Move>) {
  var queue = Heap<Move>(), reached = Map<Size, Move>(), journey = newcomer, so_far = 0
  loop {
    choices = journeys[journey]
    queue.push(Move { total: so_far + choices.cost_of_none, journey, trip: none }, is_cheaper)
    for offer in choices.offers {
      total = so_far + offer.cost + prices[offer.trip]
      queue.push(Move { total, journey, trip: offer.trip }, is_cheaper)
    }

    move = next_move(edit queue, reached)
    trip = move.trip else return (move, reached)
    journey = matching.journey_of[trip] else return (move, reached)
    reached[trip] = move
    held = journeys[journey].offers.first_where(offer => offer.trip == trip)
      else panic("a journey holds only a trip that it was offered")
    so_far = move.total - held.cost - prices[trip]
  }
}

fn is_cheaper(a: Move, b: Move) -> Bool { a.total < b.total }

fn next_move(edit queue: Heap<Move>, reached: Map<Size, Move>) -> Move {
  loop {
    move = queue.pop(is_cheaper) else panic("a journey can always go without")
    if not (move.trip is some(trip) and reached.has(trip)) { return move }
  }
}
