// Proves that no GET or rehearsal gives away a rival's plan, a breakdown that's to come, or a
// choice of outlook. Nothing calls this code. Add a function here for each new GET route that reads
// the stored data.
import server/http { SignedIn }
import server/private_rows { Private }
import ./breakdown_routes
import ./briefing_routes
import ./day_routes
import ./league_routes { Wanted }
import ./outlook_routes
import ./plan { Plan }
import ./plan_routes
import ./power/demand { Outlook }
import ./rehearsal_routes { Rehearsal, rehearsal_for }
import ./state { PendingBreakdown, State }

// Setting a row of league `id`, or removing it.
pub data Secret { id: Text, change: Change }

pub type Change =
  | plan(station: Text, row: Plan?)
  | breakdown(key: Text, row: PendingBreakdown?)
  | outlook(day: Int, row: Outlook?)

// This doesn't ask access.stet, or a mistake there would change the rule along with the code.
fn Secret.is_known_to(self, state: State, member_id: Str) -> Bool {
  league = state.leagues.get(@id) else return false
  if league.trainer.id == member_id { return true }
  @change is :plan(station, _)
    and league.seats.any(it => it.station == station and it.shift?.id == member_id)
}

fn Secret.apply(self, edit state: State) {
  match @change {
    :plan(station, some(row)) => state.plans.put((@id, station), Private(@id, row))
    :plan(station, none) => state.plans.remove((@id, station))
    :breakdown(key, some(row)) => state.breakdowns.put((@id, key), Private(@id, row))
    :breakdown(key, none) => state.breakdowns.remove((@id, key))
    :outlook(day, some(row)) => state.outlooks.put((@id, day), Private(@id, row))
    :outlook(day, none) => state.outlooks.remove((@id, day))
  }
}

// Whether the reply, or the refusal, is the same with the secret as without it.
fn Secret.is_kept<T: Owned, E: Owned>(
  self,
  edit state: State,
  caller: SignedIn<Text>,
  reply: fn(State) -> T fails E,
) -> ProofOnly<Bool> {
  if @is_known_to(state, caller.id) { return proof_only(true) }
  @plays_no_part(edit state, reply)
}

fn Secret.plays_no_part<T: Owned, E: Owned>(
  self,
  edit state: State,
  reply: fn(State) -> T fails E,
) -> ProofOnly<Bool> {
  before = outcome(() => reply(state))
  @apply(edit state)
  after = outcome(() => reply(state))
  proof_only(identical(before, after))
}

type Outcome<T, E> = replied(T) | refused(E)

fn outcome<T, E>(reply: fn() -> T fails E) -> Outcome<T, E> {
  :replied(reply() catch refusal { return :refused(refusal) })
}

pub fn kept_by_leagues(
  secret: Secret,
  edit state: State,
  caller: SignedIn<Text>,
  page: Wanted,
) -> ProofOnly<Bool> fails nothing {
  claim result

  secret.is_kept(edit state, caller, it => league_routes.leagues_for(it, caller, page))
}

pub fn kept_by_league(
  secret: Secret,
  edit state: State,
  caller: SignedIn<Text>,
  id: Str,
) -> ProofOnly<Bool> fails nothing {
  claim result

  secret.is_kept(edit state, caller, it => league_routes.league_for(it, caller, id))
}

pub fn kept_by_forecast(
  secret: Secret,
  edit state: State,
  caller: SignedIn<Text>,
  id: Str,
) -> ProofOnly<Bool> fails nothing {
  claim result

  secret.is_kept(edit state, caller, it => briefing_routes.forecast_for(it, caller, id))
}

pub fn kept_by_generators(
  secret: Secret,
  edit state: State,
  caller: SignedIn<Text>,
  id: Str,
) -> ProofOnly<Bool> fails nothing {
  claim result

  secret.is_kept(edit state, caller, it => briefing_routes.generators_for(it, caller, id))
}

pub fn kept_by_plan(
  secret: Secret,
  edit state: State,
  caller: SignedIn<Text>,
  id: Str,
  station: Str,
) -> ProofOnly<Bool> fails nothing {
  claim result

  secret.is_kept(edit state, caller, it => plan_routes.plan_for(it, caller, id, station))
}

// This only covers the secret's own league. A proof can't tell that walking another league's rows
// finds the same ones once the table has changed.
pub fn kept_by_breakdowns(
  secret: Secret,
  edit state: State,
  caller: SignedIn<Text>,
) -> ProofOnly<Bool> fails nothing {
  claim result

  secret.is_kept(edit state, caller, it => breakdown_routes.breakdowns_for(it, caller, secret.id))
}

// This too only covers the secret's own league.
pub fn kept_by_outlooks(
  secret: Secret,
  edit state: State,
  caller: SignedIn<Text>,
) -> ProofOnly<Bool> fails nothing {
  claim result

  secret.is_kept(edit state, caller, it => outlook_routes.outlooks_for(it, caller, secret.id))
}

pub fn kept_by_report(
  secret: Secret,
  edit state: State,
  caller: SignedIn<Text>,
  id: Str,
  day: Int,
) -> ProofOnly<Bool> fails nothing {
  claim result

  secret.is_kept(edit state, caller, it => day_routes.report_for(it, caller, id, day))
}

pub fn kept_by_statements(
  secret: Secret,
  edit state: State,
  caller: SignedIn<Text>,
  id: Str,
  day: Int,
) -> ProofOnly<Bool> fails nothing {
  claim result

  secret.is_kept(edit state, caller, it => day_routes.statements_for(it, caller, id, day))
}

pub fn kept_by_rehearsal(
  secret: Secret,
  edit state: State,
  caller: SignedIn<Text>,
  id: Str,
  station: Str,
  rehearsal: Rehearsal,
) -> ProofOnly<Bool> fails nothing {
  claim result

  secret.is_kept(edit state, caller, it => rehearsal_for(it, caller, id, station, rehearsal))
}

// Even for the trainer, who knows every secret, only the rehearsed station's own plan counts.
pub fn ignored_by_rehearsal(
  secret: Secret,
  edit state: State,
  caller: SignedIn<Text>,
  id: Str,
  station: Str,
  rehearsal: Rehearsal,
) -> ProofOnly<Bool> fails nothing {
  claim result

  if secret.id == id and secret.change is :plan(planned, _) and planned == station {
    return proof_only(true)
  }

  secret.plays_no_part(edit state, it => rehearsal_for(it, caller, id, station, rehearsal))
}
