// The routes by which a shift commits its generators.
import json { Json }
import server/http { Request, Response, SignedIn }
import server/private_rows { Private }
import server/verbs { Verbs }
import ./access
import ./checks { check_offers }
import ./plan { Plan, offers_or_house }
import ./power/day { Offer }
import ./state { State, database }

pub fn add_routes(edit router: http.Router<Text>) {
  router.read("GET /leagues/:id/stations/:station/plan", show)
  router.write("PUT /leagues/:id/stations/:station/plan", submit)
}

// The house's plan has no day.
pub data PlanView is Json { day: Int?, offers: List<Offer> }

fn show(caller: SignedIn<Text>, request: Request, id: Str, station: Str) -> PlanView {
  database.read(request, state => plan_for(state, caller, id, station))
}

pub fn plan_for(state: State, caller: SignedIn<Text>, id: Str, station: Str) -> PlanView {
  plan = access.viewer_for(state, caller, id).plan(state, station)
  PlanView { day: plan?.day, offers: offers_or_house(station, plan?.offers) }
}

data NewPlan is Json { day: Int, offers: List<Offer> }

fn submit(
  caller: SignedIn<Text>,
  request: Request,
  id: Str,
  station: Str,
  new: NewPlan,
) -> Response {
  database.write(request, caller, (state, tx) => {
    viewer = access.writer_for(state, tx, id)
    _ = viewer.seat(station)
    viewer.permit(:operate(station))
    viewer.league.check_is_next(new.day)
    check_offers("offers", station, new.offers)

    state.plans.put((id, station), Private(id, Plan { day: new.day, offers: new.offers }))
    http.json_of(200, PlanView { day: new.day, offers: new.offers })
  })
}
