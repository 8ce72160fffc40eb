// The stored data, and the list of rules that every change to it follows. state_rules.stet has the
// function behind each.
part state_rules

import server/private_rows { Private }
import server/saved_state { Tx }
import server/store
import ./league { League, Person, Role }
import ./plan { Plan }
import ./power/day { Breakdown }
import ./power/demand { Outlook }
import ./results { Results }

const max_leagues_per_trainer = 20
const max_pending_breakdowns = 200

pub data PendingBreakdown { day: Int, breakdown: Breakdown }

pub data LeagueIndexes { trainer: store.Index<Text>, member: store.Index<Text> }

pub LeagueIndexes is store.Indexes<Text, League> {
  fn add_keys(edit self, _id: Text, league: League) {
    @trainer.add(league.trainer.id)
    for id in league.member_ids() { @member.add(id) }
  }
}

pub type State {
  pub leagues: store.Table<Text, League, store.InMemory, LeagueIndexes> = store.Table(),

  // The other tables' rows are owned by their league, whose id begins their keys. Only access.stet
  // and the rules can look inside them.
  pub plans: store.Table<(Text, Text), Private<Plan>> = store.Table(),  // by station
  pub breakdowns: store.Table<(Text, Text), Private<PendingBreakdown>> = store.Table(),  // by id
  pub outlooks: store.Table<(Text, Int), Private<Outlook>> = store.Table(),  // by day to come
  pub results: store.Table<(Text, Int), Private<Results>, store.OnDisk> = store.Table(),  // by day
}

pub State is store.Tables

pub const database = saved_state.Database<State>.new()

// Gives a station to a shift, or back to the house. The last shift's plan goes with them.
pub fn State.set_shift(edit self, id: Str, station: Str, shift: Person?) {
  @plans.remove((id, station))
  _ = @leagues.update(id, league => league.set_shift(station, shift))
}

pub fn State.remove_league(edit self, id: Str) {
  // A new table won't compile until it's listed here.
  State { leagues: _, plans: _, breakdowns: _, outlooks: _, results: _ } = self
  @leagues.remove(id)
  _ = @plans.remove_range(:under(id))
  _ = @breakdowns.remove_range(:under(id))
  _ = @outlooks.remove_range(:under(id))
  _ = @results.remove_range(:under(id))
}

// Deletes the leagues that a removed member trained, and gives their stations back to the house.
pub fn State.remove_member(edit self, edit tx: Tx, member_id: Str) {
  require member_id == tx.user_id  // The rules only allow this in a change made as that member.

  for (id, league) in @leagues.all_with_key(it => it.member, member_id).to_list() {
    match league.role_of(member_id) else panic("the index only lists a member's own leagues") {
      :trainer => @remove_league(id)
      :shift(station) => @set_shift(id, station, none)
    }
  }
}

pub fn State.role(self, id: Str, member_id: Str) -> Role? {
  (try @leagues.get(id)).role_of(member_id)
}

pub State is saved_state.Stored {
  keeps_members = true

  fn rules(before: State, after: State, edit tx: Tx) {
    // A new table won't compile until it's listed here.
    State { leagues, plans: _, breakdowns, outlooks, results: _ } = after

    // Who may change what.
    tx.guard_rule(
      "only its trainer changes a league, though a shift may leave it",
      leagues.all_changes(before.leagues, (_, was, now) => may_change(tx.user_id, was, now)),
    )
    tx.guard_rule("nobody has two roles in a league", have_one_role_each(before, after))

    kept_plans = tx.keeps_rule(
      "only a station's shift writes its plan",
      only_shift_writes_plan(before, after, tx.user_id),
    )
    proved require kept_plans

    kept_breakdowns = tx.keeps_rule(
      "only its trainer changes a league's breakdowns",
      only_trainer_changes(before, before.breakdowns, breakdowns, tx.user_id),
    )
    proved require kept_breakdowns

    kept_outlooks = tx.keeps_rule(
      "only its trainer chooses a league's outlooks",
      only_trainer_changes(before, before.outlooks, outlooks, tx.user_id),
    )
    proved require kept_outlooks

    // What a day is run on.
    kept_choices = tx.keeps_rule(
      "a day has the outlook that was chosen for it",
      choices_are_in_time(before, after) and next_day_has_its_choice(before, after),
    )
    proved require kept_choices

    tx.guard_rule(
      "no day is run on a deleted account's plan",
      plans_have_accounts(before, after, tx),
    )

    // What comes of running it.
    kept_results = tx.keeps_rule(
      "a day's results are saved as it's run, and never change",
      results_are_final(before, after),
    )
    proved require kept_results

    kept_pay = tx.keeps_rule(
      "a day that's run pays each station what its statement says",
      pays_by_statements(before, after),
    )
    proved require kept_pay

    kept_overnight = tx.keeps_rule(
      "earnings, generators and the outlook only change as a day is run",
      stands_between_days(before, after),
    )
    proved require kept_overnight

    // The quotas.
    tx.guard_rule(
      "a league has at most 200 breakdowns to come",
      has_few_breakdowns(before, after),
      message: "This league has too many breakdowns to come.",
    )
    tx.guard_rule(
      "a trainer has at most 20 leagues",
      leagues.count_by(it => it.trainer, tx.user_id) <= max_leagues_per_trainer,
      message: "You train too many leagues. Delete one first.",
    )
  }
}
