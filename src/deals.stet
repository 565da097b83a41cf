// Chooses the deal that follows an interval, which takes one quote from each component's offer.
// src/bargains.stet has the rules for that choice, and src/searches.stet has the code.
part bargains, searches

import ./climate { Ticks }
import ./components { Component, Trio, trio }
import ./offers { Offer, slowest }
import ./outlooks { Prospect, Survey }
import ./quotes { Quote }

// The saving is for the whole of the remaining run, and `transfers` counts the workers that move.
pub data Deal { quotes: Trio<Quote>, saving: Int, cost: Int, transfers: Int }

// All that a deal is judged by, at the end of one interval.
pub data Negotiation {
  offers: read Trio<Offer>,
  remaining: Size,      // how many intervals are still to come
  prospect: Prospect?,  // how they look, if there's a forecast
  may_transfer: Bool,   // false during a cooldown, when only rows may move
}

// Returns the deal that saves the most after its cost, or none if no deal pays. Of equally good
// deals, it takes one that transfers the fewest workers.
pub fn Negotiation.settle(self) -> Deal? {
  claim if result is some(deal) { @allows(deal.quotes) and @pays(deal) }

  // Nobody pauses for a change when the run is over, or for one that would slow it down.
  claim if result is some(deal) {
    @remaining > 0 and every component: Component {
      deal.quotes.at(component).ticks < @offers.at(slowest(@offers)).stay.ticks
    }
  }

  // No other choice of quotes is better, and no worker is transferred in vain. With a forecast, a
  // worker may be there for the outlook's sake.
  claim @is_best(result)
  claim if result is some(deal) and @prospect is none and @can_keep_workers() {
    @needs_every_transfer(deal)
  }

  best = @best_deal()
  proof if best is some(deal) and @prospect is none and @can_keep_workers() {
    best_needs_every_transfer(self, deal)
  }

  best
}
