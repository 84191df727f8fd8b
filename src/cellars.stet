// The routes for a collector's cellars.
import json { Json }
import server/http { Created, Reply, Request, Response, SignedIn }
import server/private_rows { Private }
import server/verbs { Verbs }
import ./access
import ./state { Cellar, Name, database }

pub fn add_routes(edit router: http.Router<Text>) {
  router.read("GET /cellars", list)
  router.write("POST /cellars", create)
}

data CellarView is Json { id: Text, name: Text }

fn view(id: Str, cellar: Cellar) -> CellarView { CellarView { id, name: cellar.name } }

data CellarList is Json { cellars: List<CellarView> }

fn list(caller: SignedIn<Text>, request: Request) -> CellarList {
  database.read(request, state => {
    viewer = access.viewer_for(caller)
    rows = state.cellars.all().under(viewer.collector()).to_list()
    CellarList { cellars: rows.map((((_, id), stored)) => view(id, viewer.open(stored))) }
  })
}

data NewCellar is Json { name: Name }

fn create(caller: SignedIn<Text>, request: Request, new: NewCellar) -> Response {
  database.write(request, caller, (state, tx) => {
    viewer = access.writer_for(tx)
    id = tx.new_id()
    cellar = Cellar { name: new.name }
    state.cellars.insert(viewer.key(id), Private(tx.user_id, cellar))
    Created(view(id, cellar)).respond()
  })
}
