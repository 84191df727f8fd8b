// The stored data, and the rules that it follows.
import server/private_rows { Private }
import server/saved_state { Tx }
import server/store

pub const max_cellars = 100

pub type Name = Text where 1 <= it.size <= 200 and not it.is_blank()

pub data Cellar { name: Name }

// Every key begins with the collector's id.
pub type State { pub cellars: store.Table<(Text, Text), Private<Cellar>> = store.Table() }
pub State is store.Tables

pub const database = saved_state.Database<State>.new()

// Deletes the rows of a collector who has left. The library calls it as that collector.
pub fn State.remove_collector(edit self, edit tx: Tx, _id: Str) {
  State { cellars: _ } = self  // A new table won't compile until it's listed here.
  _ = @cellars.remove_range(:under(tx.user_id))
}

pub State is saved_state.Stored {
  keeps_members = true

  // This runs after every change, whichever route or job made it. If a rule is broken, nothing is
  // saved.
  fn rules(before: State, after: State, edit tx: Tx) {
    State { cellars } = after  // A new table won't compile until it's listed here.

    own_cellars = cellars.all_changes(before.cellars, ((owner, _), _, row) => {
      owner == tx.user_id and (row?.owner else owner) == owner
    })

    tx.guard_rule("a collector can change only their own cellars", own_cellars)

    tx.guard_rule(
      "a collector has at most 100 cellars",
      cellars.count_under(tx.user_id) <= max_cellars,
      message: "You can't have more than 100 cellars.",
    )
  }
}
