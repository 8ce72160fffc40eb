// The functions behind `State.rules`, in its order. Each looks at the rows that a change touched.
part of state

fn may_change(member_id: Str, was: League?, now: League?) -> Bool {
  is_trainer =
    (was?.trainer.id else member_id) == member_id and (now?.trainer.id else member_id) == member_id
  is_trainer or (was is some(league) and now == league.without(member_id))
}

fn have_one_role_each(before: State, after: State) -> Bool {
  after.leagues.all_new_values(
    before.leagues,
    it => it.member_ids(),
    ids => Set.of(ids).size == ids.size,
  )
}

// The trainer may still drop a plan, as they do in dismissing its shift.
fn only_shift_writes_plan(before: State, after: State, member_id: Str) -> Bool {
  after.plans.all_changes(before.plans, ((id, station), _, now) => {
    role = before.role(id, member_id)
    role == :shift(station) or (role == :trainer and now is none)
  })
}

// `was` and `now` are a table whose keys begin with a league's id.
fn only_trainer_changes<K: store.SavedKey, V: Copy + Owned + Equal>(
  before: State,
  was: store.Table<(Text, K), V>,
  now: store.Table<(Text, K), V>,
  member_id: Str,
) -> Bool {
  now.all_changes(was, ((id, _), _, _) => before.role(id, member_id) == :trainer)
}

// A run leaves later days' choices alone, and the next day's can only agree with its forecast.
fn choices_are_in_time(before: State, after: State) -> Bool {
  after.outlooks.all_changes(before.outlooks, ((id, day), _, now) => {
    league = after.leagues.get(id) else return now is none
    if day < league.next_day { return now is none }
    before.leagues.get(id)?.next_day == league.next_day
      and (day > league.next_day or now?.read(private_rows.read_as(id)) == league.outlook)
  })
}

fn next_day_has_its_choice(before: State, after: State) -> Bool {
  all_leagues(before, after, :ran_a_day, (id, _, now) => {
    chosen = after.outlooks.get((id, now.next_day)) else return true
    chosen.read(private_rows.read_as(id)) == now.outlook
  })
}

fn plans_have_accounts(before: State, after: State, tx: Tx) -> Bool {
  all_leagues(before, after, :ran_a_day, (id, was, _) => was.seats.all(seat => {
    not before.plans.has((id, seat.station))
      or (seat.shift is some(it) and tx.members.get(it.id) is not none)
  }))
}

fn results_are_final(before: State, after: State) -> Bool {
  after.results.all_changes(before.results, ((id, day), was, now) => {
    if now is none { return not after.leagues.has(id) }
    was is none
      and before.leagues.get(id)?.next_day == day
      and after.leagues.get(id)?.next_day == day + 1
  })
}

// This, the next and `all_leagues` are inline so that the proofs can follow `remove_member`'s loop.
inline fn pays_by_statements(before: State, after: State) -> Bool {
  all_leagues(before, after, :ran_a_day, (id, was, now) => {
    stored = after.results.get((id, was.next_day)) else return false
    day = stored.read(private_rows.read_as(id)) else return false
    now.next_day == was.next_day + 1
      and now.seats.size == was.seats.size == day.statements.size
      and every i, it in day.statements {
        now.seats[i].earnings - was.seats[i].earnings == it.earnings
      }
  })
}

inline fn stands_between_days(before: State, after: State) -> Bool {
  all_leagues(before, after, :ran_no_day, (_, was, now) => {
    now.grid_state == was.grid_state
      and now.outlook == was.outlook
      and now.earnings() == was.earnings()
  })
}

fn has_few_breakdowns(before: State, after: State) -> Bool {
  after.breakdowns.all_changes(before.breakdowns, ((id, _), _, _) => {
    after.breakdowns.count_under(id) <= max_pending_breakdowns
  })
}

type LeagueEdit = ran_a_day | ran_no_day

// Whether `holds` of each league that was edited in that way, given its id and the league as it was
// and as it is now. A league that was founded or deleted doesn't count.
inline fn all_leagues(
  before: State,
  after: State,
  wanted: LeagueEdit,
  holds: fn(Text, League, League) -> Bool,
) -> Bool {
  after.leagues.all_changes(before.leagues, (id, old_row, new_row) => {
    (some(was), some(now)) = (old_row, new_row) else return true
    made: LeagueEdit = if now.next_day == was.next_day { :ran_no_day } else { :ran_a_day }
    made != wanted or holds(id, was, now)
  })
}
