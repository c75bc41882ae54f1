// What's done only for data that an older build saved.
//
// Those builds saved neither a race's close nor its week, so a race that they ran to its end reads
// as one with its results, that has yet to close. Closing it starts its week from its close.
import server/rules
import ./state { database }

// Call this before serving, or those races would be `running` again until the job got to them.
pub fn close_overdue_races() {
  database.change(rules.no_caller(), (state, tx) => {
    for id in state.races.all_by(it => it.closes.index).through(tx.now).keys() {
      state.close_race(edit tx, id)
    }
  }) catch e {
    Log.line("couldn't close the overdue races, which are left to their job: {e}")
  }
}
