// Keeps `State.stay_counts`, so that a change to a log can find the cellars that its bottles have
// gone on to.
part of state

// Whether the cellar `holder` now has a bottle with a stay in `cellar`, going by `stay_counts`.
pub spec fn State.is_holder(self, holder: Str, cellar: CellarKey) -> Bool {
  @stay_counts.row((cellar.0, cellar.1, holder)) is not none
    or (holder == cellar.1 and @bottles.count_in(:under(cellar)) > 0)
}

// The ids of the cellars that now hold a bottle with a stay in this one.
pub fn State.holders(self, cellar: CellarKey) -> List<Text> {
  claim every holder: Text { result.has(holder) == @is_holder(holder, cellar) }

  var found = @stay_counts.keys_in(:under(cellar)).map(key => key.2)
  if @bottles.count_under(cellar) > 0 { found.push(cellar.1) }
  found
}

// Amounts to add to a collector's `stay_counts`, by the rest of the key.
type StayChanges = Map<(Text, Text), Int>

// What a change has done to the counts, by adding, editing and removing bottles.
fn stay_changes(before: State, after: State, viewer: Viewer) -> StayChanges {
  var changes = StayChanges()
  _ = after.bottles.all_changes(before.bottles, (key, was, row) => {
    if was?.owner == viewer.collector() and was is some(stored) {
      add_stays(edit changes, key.1, viewer.open(stored), -1)
    }

    if row?.owner == viewer.collector() and row is some(stored) {
      add_stays(edit changes, key.1, viewer.open(stored), 1)
    }

    true
  })

  changes
}

fn add_stays(edit changes: StayChanges, holder: Str, bottle: Bottle, sign: Int) {
  for stay in bottle.recorded_stays {
    if stay.cellar != holder { changes.get_or_insert((stay.cellar, holder), 0) += sign }
  }
}

fn count_stays(edit counts: store.Table<StayKey, Int>, collector: Str, changes: StayChanges) {
  claim every key: StayKey {
    key.0 == collector or counts.row(key) == (old counts).row(key)
  }

  for (cellar, holder), change in changes {
    if change == 0 { continue }
    key = (collector, cellar, holder)
    count = (counts.get(key) else 0) + change
    if count < 0 { panic("each stay that's removed was counted") }
    if count == 0 { counts.remove(key) } else { counts.put(key, count) }
  }
}
