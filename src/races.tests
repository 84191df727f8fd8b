// Races the real store, jobs and workers against writes. There's no HTTP and no signing up, so a
// run is short, and a search gets through many orders.
import sim
import system { FakeDisk, FakeEnv, FakeLog }
import tasks
import time { Date }
import server/private_rows { Private }
import server/rules
import server/saved_state { Operator, Tx }
import server/work_queue
import ./access
import ./aging { Reading, Tenths }
import ./forecasts
import ./log_edits
import ./moves
import ./state { Bottle, Cellar, State, database }
import ./window { Vintage, Wine }

with Fs, Disk, FileInfo, FileControl = FakeDisk.new(), Env = FakeEnv {}, Log = FakeLog {}

const wine = Wine {
  vintage: 2020,
  style: :light_red,
  bottled_on: Date { year: 2020, month: 12, day: 1 },
}

type Write = upload(Tenths) | add(Text) | remove(Text) | warm_attic | trip_to_attic(Text)

fn upload(edit state: State, edit tx: Tx, cellar: Str, tenths: Tenths) {
  _ = log_edits.add_readings(edit state, access.writer_for(tx), cellar, [Reading { at: 0, tenths }])
  forecasts.request_for_log(edit state, edit tx, cellar)
}

fn move(edit state: State, edit tx: Tx, id: Str, from: Str, to: Str, year: Vintage) {
  wanted = moves.Move { to, on: Date { year, month: 1, day: 1 }, bottles: [id] }
  moves.move_bottles(edit state, access.writer_for(tx), from, wanted)
  forecasts.request(edit state, edit tx, to)
}

fn write(operator: Operator, what: Write) {
  database.change(rules.no_caller(), (state, tx) => {
    tx.act_for(operator, "ann")
    for id in ["cave", "attic"] {
      if not state.cellars.has(("ann", id)) {
        state.cellars.insert(("ann", id), Private("ann", Cellar { name: "Home" }))
      }
    }

    match what {
      :upload(tenths) => return upload(edit state, edit tx, "cave", tenths)
      :warm_attic => return upload(edit state, edit tx, "attic", 230)
      :trip_to_attic(id) => {
        move(edit state, edit tx, id, "cave", "attic", 2021)
        return move(edit state, edit tx, id, "attic", "cave", 2023)
      }
      :add(id) => state.bottles.insert(("ann", "cave", id), Private("ann", Bottle {
        producer: "Foillard",
        wine,
      }))
      :remove(id) => return state.bottles.remove(("ann", "cave", id))
    }

    forecasts.request(edit state, edit tx, "cave")
  })
}

// Gives the year in which each bottle closes, as soon as the cellar says that it's up to date.
fn closing_years(operator: Operator) -> List<Int?> {
  viewer = access.viewer_for_job(operator, "ann")
  for _ in 0..1_000 {
    state = database.state()
    if viewer.cellar(state, "cave")?.is_up_to_date() == true {
      return state.bottles.all()
        .values()
        .map(stored => viewer.open(stored).forecast?.window.closes_on.year)
    }

    sim.sleep(10ms)
  }

  panic("the cellar is still out of date")
}

// The cellar starts with the bottles "b" and "d", which take a turn each. Each of two writers makes
// its writes in order.
fn race(first: [Write], second: [Write]) -> List<Int?> {
  opened = database.open()
  operator = opened.operator()
  with saved_state.Store = take opened,
      forecasts.Turns = work_queue.new(forecasts.max_jobs, reserve: 0) {
    for id in ["b", "d"] { write(operator, :add(id)) }
    (_, _, years) = simulate(
      only: [],
      () => tasks.race(
        () => forecasts.run_workers(operator),
        () => forecasts.run_jobs(operator, batch_size: 1),
        () => {
          _ = tasks.all(
            () => for it in first { write(operator, it) },
            () => for it in second { write(operator, it) },
          )
          closing_years(operator)
        },
      ),
    )

    years
  }
}

test "a log that races a recomputation isn't missed" {
  expect race([:upload(230), :upload(30)], []) == [2034, 2034]
}

test "a bottle that races a recomputation isn't missed, wherever its id falls" {
  expect race([:upload(230)], [:add(each("a", "c", "e"))]) == [2024, 2024, 2024]
}

test "a bottle that's removed during a recomputation doesn't come back" {
  expect race([:upload(230)], [:remove(each("b", "d"))]) == [2024]
}

// Two years at 23 °C count as four.
test "a bottle that leaves and comes back during a recomputation gets the log of where it went" {
  id = each("b", "d")
  expect race([:trip_to_attic(id)], [:warm_attic])
    == if id == "b" { [2025, 2027] } else { [2027, 2025] }
}
