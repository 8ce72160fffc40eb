// The stored data, and the rules that every change to it follows.
import server/saved_state { Tx }
import server/store
import ./league { League }

const max_leagues_per_trainer = 20

pub data LeagueIndexes { trainer: store.Index<Text> }

pub LeagueIndexes is store.Indexes<Text, League> {
  fn add_keys(edit self, _id: Text, league: League) { @trainer.add(league.trainer) }
}

pub type State {
  pub leagues: store.Table<Text, League, store.InMemory, LeagueIndexes> = store.Table(),
}

pub State is store.Tables

pub const database = saved_state.Database<State>.new()

// Deletes the leagues that a removed member trained. The library calls it as that member.
pub fn State.remove_member(edit self, edit tx: Tx, _member_id: Str) {
  State { leagues: _ } = self  // A new table won't compile until it's listed here.
  for id in @leagues.all_with_key(it => it.trainer, tx.user_id).keys() { @leagues.remove(id) }
}

pub State is saved_state.Stored {
  keeps_members = true

  fn rules(before: State, after: State, edit tx: Tx) {
    State { leagues } = after  // A new table won't compile until it's listed here.

    own_league = leagues.all_new_values(before.leagues, it => it.trainer, id => id == tx.user_id)
    tx.guard_rule("a league's trainer is the member who founded it", own_league)

    tx.guard_rule(
      "a trainer has at most 20 leagues",
      leagues.count_by(it => it.trainer, tx.user_id) <= max_leagues_per_trainer,
      message: "You train too many leagues. Delete one first.",
    )
  }
}
