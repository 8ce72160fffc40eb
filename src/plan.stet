// A station's plan: which generators to warm up, when, and what to charge.
import ./power/day { Offer }
import ./power/map { league_grid }

// A plan stands until its shift replaces it. `day` is the one that it was submitted for.
pub data Plan { day: Int, offers: List<Offer> }

// Each case has the position of the offer that's at fault.
pub type Flaw = not_own_generator(Size) | overlaps_earlier(Size)

pub fn find_flaw(station: Str, offers: [Offer]) -> Flaw? {
  // A plan passes just if it can't set a rival's price, or two prices for one generator's hour.
  claim (result is none) == every at, offer in offers {
    is_own(offer, station) and every earlier in offers[..at] {
      earlier.generator != offer.generator
        or max(earlier.from_hour, offer.from_hour) >= min(earlier.until_hour, offer.until_hour)
    }
  }

  for at, offer in offers {
    if not league_grid.generators.any(it => it.name == offer.generator and it.station == station) {
      return :not_own_generator(at)
    }

    if offers[..at].any(earlier => overlap(earlier, offer)) { return :overlaps_earlier(at) }
  }

  none
}

spec fn is_own(offer: Offer, station: Str) -> Bool {
  any it in league_grid.generators { it.name == offer.generator and it.station == station }
}

fn overlap(a: Offer, b: Offer) -> Bool {
  a.generator == b.generator and a.from_hour < b.until_hour and b.from_hour < a.until_hour
}

// What a station offers: what was planned for it, or else the house's plan.
pub fn offers_or_house(station: Str, take planned: List<Offer>?) -> List<Offer> {
  planned else house_offers(station)
}

const house_markup = 20

// How a station runs until a shift submits a plan. Keeping everything warm is safe, and wasteful
// enough that a shift can beat it.
pub fn house_offers(station: Str) -> List<Offer> {
  league_grid.generators
    .filter(it => it.station == station)
    .map(it => Offer { generator: it.name, price: it.fuel_cost + house_markup })
}
