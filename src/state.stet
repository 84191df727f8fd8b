// The stored data, and the rules that it follows.
import server/private_rows { Private }
import server/saved_state { Tx }
import server/store
import ./window { Wine }

// The most that one collector may have.
pub const max_cellars = 100
pub const max_bottles = 50_000

pub type Name = Text where 1 <= it.size <= 200 and not it.is_blank()

pub data Cellar { name: Name }

pub data Bottle { producer: Name, wine: Wine }

pub type CellarKey = (Text, Text)        // the collector and the cellar
pub type BottleKey = (Text, Text, Text)  // the same, and the bottle

pub type State {
  pub cellars: store.Table<CellarKey, Private<Cellar>> = store.Table(),
  pub bottles: store.Table<BottleKey, Private<Bottle>> = store.Table(),
}

pub State is store.Tables

pub const database = saved_state.Database<State>.new()

// Deletes a batch of the rows of a collector who has left, and returns whether there may be more.
// The library calls it as that collector.
pub fn State.remove_collector(edit self, edit tx: Tx, _id: Str) -> Bool {
  State { cellars: _, bottles: _ } = self  // A new table won't compile until it's listed here.
  if not @bottles.remove_range(:under(tx.user_id), limit: 1_000).is_empty() { return true }
  _ = @cellars.remove_range(:under(tx.user_id))
  false
}

pub State is saved_state.Stored {
  keeps_members = true

  // This runs after every change, whichever route or job made it. If a rule is broken, nothing is
  // saved.
  fn rules(before: State, after: State, edit tx: Tx) {
    State { cellars, bottles } = after  // A new table won't compile until it's listed here.

    own_cellars = cellars.all_changes(before.cellars, ((owner, _), _, row) => {
      owner == tx.user_id and (row?.owner else owner) == owner
    })

    tx.guard_rule("a collector can change only their own cellars", own_cellars)

    own_bottles = bottles.all_changes(before.bottles, ((owner, _, _), _, row) => {
      owner == tx.user_id and (row?.owner else owner) == owner
    })

    tx.guard_rule("a collector can change only their own bottles", own_bottles)

    in_a_cellar = bottles.all_changes(before.bottles, ((owner, cellar, _), _, row) => {
      row is none or cellars.has((owner, cellar))
    })
      and cellars.all_changes(before.cellars, (key, _, row) => {
        row is not none or bottles.count_under(key) == 0
      })

    tx.guard_rule("every bottle is in a cellar", in_a_cellar)

    tx.guard_rule(
      "a collector has at most 100 cellars",
      cellars.count_under(tx.user_id) <= max_cellars,
      message: "You can't have more than 100 cellars.",
    )

    tx.guard_rule(
      "a collector has at most 50,000 bottles",
      bottles.count_under(tx.user_id) <= max_bottles,
      message: "You can't have more than 50,000 bottles.",
    )
  }
}
