// The stored data, and the rules that every change to it follows.
import server/private_rows { Private }
import server/saved_state { Tx }
import server/store
import ./league { League, Person, Role }
import ./plan { Plan }
import ./power/day { Breakdown }
import ./power/demand { Outlook }
import ./results { Results }

const max_leagues_per_trainer = 20
const max_pending_breakdowns = 200

pub data PendingBreakdown { day: Int, breakdown: Breakdown }

pub data LeagueIndexes { trainer: store.Index<Text>, member: store.Index<Text> }

pub LeagueIndexes is store.Indexes<Text, League> {
  fn add_keys(edit self, _id: Text, league: League) {
    @trainer.add(league.trainer.id)
    for id in league.member_ids() { @member.add(id) }
  }
}

pub type State {
  pub leagues: store.Table<Text, League, store.InMemory, LeagueIndexes> = store.Table(),

  // The other tables' rows are owned by their league, whose id begins their keys. Only access.stet
  // and the rules can look inside them.
  pub plans: store.Table<(Text, Text), Private<Plan>> = store.Table(),  // by station
  pub breakdowns: store.Table<(Text, Text), Private<PendingBreakdown>> = store.Table(),  // by id
  pub outlooks: store.Table<(Text, Int), Private<Outlook>> = store.Table(),  // by day to come
  pub results: store.Table<(Text, Int), Private<Results>, store.OnDisk> = store.Table(),  // by day
}

pub State is store.Tables

pub const database = saved_state.Database<State>.new()

// Gives a station to a shift, or back to the house. The last shift's plan goes with them.
pub fn State.set_shift(edit self, id: Str, station: Str, shift: Person?) {
  @plans.remove((id, station))
  _ = @leagues.update(id, league => league.set_shift(station, shift))
}

pub fn State.remove_league(edit self, id: Str) {
  // A new table won't compile until it's listed here.
  State { leagues: _, plans: _, breakdowns: _, outlooks: _, results: _ } = self
  @leagues.remove(id)
  _ = @plans.remove_range(:under(id))
  _ = @breakdowns.remove_range(:under(id))
  _ = @outlooks.remove_range(:under(id))
  _ = @results.remove_range(:under(id))
}

// Deletes the leagues that a removed member trained, and gives their stations back to the house.
// The change has to be made as that member.
pub fn State.remove_member(edit self, edit tx: Tx, _member_id: Str) {
  for (id, league) in @leagues.all_with_key(it => it.member, tx.user_id).to_list() {
    match league.role_of(tx.user_id) else panic("the index only lists a member's own leagues") {
      :trainer => @remove_league(id)
      :shift(station) => @set_shift(id, station, none)
    }
  }
}

pub State is saved_state.Stored {
  keeps_members = true

  fn rules(before: State, after: State, edit tx: Tx) {
    // A new table won't compile until it's listed here.
    State { leagues, plans, breakdowns, outlooks, results } = after

    by_trainer =
      leagues.all_changes(before.leagues, (_, was, now) => may_change(tx.user_id, was, now))
    tx.guard_rule("only its trainer changes a league, though a shift may leave it", by_trainer)

    one_role = leagues.all_new_values(
      before.leagues,
      it => it.member_ids(),
      ids => Set.of(ids).size == ids.size,
    )
    tx.guard_rule("nobody has two roles in a league", one_role)

    by_shift = plans.all_changes(before.plans, ((id, station), _, now) => {
      role = before.role(id, tx.user_id)
      role == :shift(station) or (role == :trainer and now is none)
    })

    kept_by_shift = tx.keeps_rule("only a station's shift writes its plan", by_shift)
    proved require kept_by_shift

    own_breakdowns = breakdowns.all_changes(before.breakdowns, ((id, _), _, _) => {
      before.role(id, tx.user_id) == :trainer
    })

    kept_own_breakdowns =
      tx.keeps_rule("only its trainer changes a league's breakdowns", own_breakdowns)
    proved require kept_own_breakdowns

    few_breakdowns = breakdowns.all_changes(before.breakdowns, ((id, _), _, _) => {
      breakdowns.count_under(id) <= max_pending_breakdowns
    })

    tx.guard_rule(
      "a league has at most 200 breakdowns to come",
      few_breakdowns,
      message: "This league has too many breakdowns to come.",
    )

    own_outlooks = outlooks.all_changes(before.outlooks, ((id, _), _, _) => {
      before.role(id, tx.user_id) == :trainer
    })

    kept_own_outlooks = tx.keeps_rule("only its trainer chooses a league's outlooks", own_outlooks)
    proved require kept_own_outlooks

    // A run leaves later days' choices alone, and the next day's can only agree with its forecast.
    chosen_in_time = outlooks.all_changes(before.outlooks, ((id, day), _, now) => {
      league = leagues.get(id) else return now is none
      if day < league.next_day { return now is none }
      before.leagues.get(id)?.next_day == league.next_day
        and (day > league.next_day or now?.read(private_rows.read_as(id)) == league.outlook)
    })

    has_choice = leagues.all_changes(before.leagues, (id, old_row, new_row) => {
      (some(was), some(now)) = (old_row, new_row) else return true
      if now.next_day == was.next_day { return true }

      chosen = outlooks.get((id, now.next_day)) else return true
      chosen.read(private_rows.read_as(id)) == now.outlook
    })

    kept_choices =
      tx.keeps_rule("a day has the outlook that was chosen for it", chosen_in_time and has_choice)
    proved require kept_choices

    are_final = results.all_changes(before.results, ((id, day), was, now) => {
      if now is none { return not leagues.has(id) }
      was is none
        and before.leagues.get(id)?.next_day == day
        and leagues.get(id)?.next_day == day + 1
    })

    kept_are_final =
      tx.keeps_rule("a day's results are saved as it's run, and never change", are_final)
    proved require kept_are_final

    paid_once = leagues.all_changes(before.leagues, (id, old_row, new_row) => {
      (some(was), some(now)) = (old_row, new_row) else return true
      if now.next_day == was.next_day { return true }

      stored = results.get((id, was.next_day)) else return false
      day = stored.read(private_rows.read_as(id)) else return false
      now.next_day == was.next_day + 1
        and now.seats.size == was.seats.size == day.statements.size
        and every i, it in day.statements {
          now.seats[i].earnings - was.seats[i].earnings == it.earnings
        }
    })

    kept_paid_once =
      tx.keeps_rule("a day that's run pays each station what its statement says", paid_once)
    proved require kept_paid_once

    live_plans = leagues.all_changes(before.leagues, (id, old_row, new_row) => {
      (some(was), some(now)) = (old_row, new_row) else return true
      now.next_day == was.next_day or was.seats.all(seat => {
        not before.plans.has((id, seat.station))
          or (seat.shift is some(it) and tx.members.get(it.id) is not none)
      })
    })

    tx.guard_rule("no day is run on a deleted account's plan", live_plans)

    stands_overnight = leagues.all_changes(before.leagues, (_, old_row, new_row) => {
      (some(was), some(now)) = (old_row, new_row) else return true
      now.next_day != was.next_day
        or (now.grid_state == was.grid_state
          and now.outlook == was.outlook
          and now.earnings() == was.earnings())
    })

    kept_stands_overnight = tx.keeps_rule(
      "earnings, generators and the outlook only change as a day is run",
      stands_overnight,
    )
    proved require kept_stands_overnight

    tx.guard_rule(
      "a trainer has at most 20 leagues",
      leagues.count_by(it => it.trainer, tx.user_id) <= max_leagues_per_trainer,
      message: "You train too many leagues. Delete one first.",
    )
  }
}

pub fn State.role(self, id: Str, member_id: Str) -> Role? {
  (try @leagues.get(id)).role_of(member_id)
}

fn may_change(member_id: Str, was: League?, now: League?) -> Bool {
  is_trainer =
    (was?.trainer.id else member_id) == member_id and (now?.trainer.id else member_id) == member_id
  is_trainer or (was is some(league) and now == league.without(member_id))
}
