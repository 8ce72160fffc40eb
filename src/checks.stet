// Checks on the offers and breakdowns in a request. A rehearsal shares them with the real routes,
// so that it refuses the same mistakes.
import error
import ./plan { Flaw, find_flaw }
import ./power/day { Breakdown, Offer }
import ./power/map { league_grid }

// `label` is what a refusal calls the list.
pub fn check_offers(label: Literal, station: Str, offers: [Offer]) {
  if find_flaw(station, offers) is some(flaw) { fail refusal(label, flaw) }
}

fn refusal(label: Literal, flaw: Flaw) -> error.Error {
  match flaw {
    :not_own_generator(at) => error.bad_request(
      "{label}[{at}] isn't for one of this station's generators",
      code: "wrong_generator",
    )
    :overlaps_earlier(at) =>
      error.bad_request("{label}[{at}] overlaps another for the same generator", code: "overlap")
  }
}

pub fn check_equipment(breakdown: Breakdown) {
  if not league_grid.equipment().has(breakdown.equipment) {
    fail error.bad_request("no line or generator has that name", code: "no_such_equipment")
  }
}
