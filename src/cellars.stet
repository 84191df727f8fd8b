// The routes for a collector's cellars.
import error
import json { Json }
import server/http { Created, Reply, Request, Response, SignedIn }
import server/private_rows { Private }
import server/verbs { Verbs }
import ./access
import ./forecasts
import ./quotas { max_cellars, max_waiting_jobs }
import ./state { Cellar, Name, database }

pub fn add_routes(edit router: http.Router<Text>) {
  router.read("GET /cellars", list)
  router.write("POST /cellars", create)
  router.read("GET /cellars/:cellar", show)
  router.write("DELETE /cellars/:cellar", delete)
}

data CellarView is Json { id: Text, name: Text, readings: Int, up_to_date: Bool }

fn view(id: Str, cellar: Cellar) -> CellarView {
  CellarView {
    id,
    name: cellar.name,
    readings: cellar.reading_count,
    up_to_date: cellar.is_up_to_date(),
  }
}

data CellarList is Json { cellars: List<CellarView> }

fn list(caller: SignedIn<Text>, request: Request) -> CellarList {
  database.read(request, state => {
    viewer = access.viewer_for(caller)
    rows = state.cellars.all().under(viewer.collector()).to_list()
    CellarList { cellars: rows.map((((_, id), stored)) => view(id, viewer.open(stored))) }
  })
}

fn show(caller: SignedIn<Text>, request: Request, cellar: Str) -> CellarView {
  database.read(request, state => {
    view(cellar, error.found(access.viewer_for(caller).cellar(state, cellar)))
  })
}

data NewCellar is Json { name: Name }

fn create(caller: SignedIn<Text>, request: Request, new: NewCellar) -> Response {
  database.write(request, caller, (state, tx) => {
    // A removed cellar leaves its job behind. Keep room for one from each cellar, so that no log or
    // bottle has to be refused.
    if forecasts.job_count(tx) + max_cellars > max_waiting_jobs {
      fail error.new(429, "too many recomputations are waiting", code: "busy")
    }

    viewer = access.writer_for(tx)
    id = tx.new_id()
    cellar = Cellar { name: new.name }
    state.cellars.insert(viewer.key(id), Private(tx.user_id, cellar))
    Created(view(id, cellar)).respond()
  })
}

fn delete(caller: SignedIn<Text>, request: Request, cellar: Str) -> Response {
  database.write(request, caller, (state, tx) => {
    viewer = access.writer_for(tx)
    _ = error.found(viewer.cellar(state, cellar))
    key = viewer.key(cellar)
    if state.bottles.count_under(key) > 0 { fail error.conflict("the cellar still has bottles") }
    if not state.holders(key).is_empty() {
      fail error.conflict(
        "a bottle that's now elsewhere has a stay in the cellar, and needs its log"
      )
    }

    _ = state.days.remove_range(:under(key))
    state.cellars.remove(key)
    http.empty(204)
  })
}
