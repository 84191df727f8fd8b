// The routes for the bottles in a cellar.
import error
import json { Json }
import time
import server/http { Created, Reply, Request, Response, SignedIn }
import server/private_rows { Private }
import server/verbs { Verbs }
import ./access { Viewer }
import ./forecasts
import ./mail_plan
import ./own_dates { OwnDates }
import ./state { Bottle, Name, State, database }
import ./storage { Stay }
import ./window { BottlingDate, Style, Vintage, Window, Wine }

pub fn add_routes(edit router: http.Router<Text>) {
  router.read("GET /styles", list_styles)
  router.read("GET /cellars/:cellar/bottles", list)
  router.write("POST /cellars/:cellar/bottles", create)
  router.read("GET /cellars/:cellar/bottles/:id", show)
  router.write("DELETE /cellars/:cellar/bottles/:id", delete)
  router.write("PUT /cellars/:cellar/bottles/:id/dates", set_dates)
}

data StyleView is Json { name: Style, min_age_days: Int, span_days: Int }
data StyleList is Json { styles: List<StyleView> }

fn list_styles(_: http.Anyone) -> StyleList {
  StyleList {
    styles: Style.all.map(name => StyleView {
      name,
      min_age_days: name.min_age,
      span_days: name.span,
    }),
  }
}

data ForecastView {
  opens_on: time.Date,
  closes_on: time.Date,
  as_of: time.Date,
  age_days: Int,
  effective_age_days: Int,
}

fn forecast_view(bottle: Bottle) -> ForecastView? {
  claim (result is none) == (bottle.forecast is none)
  claim if result is some(seen) and bottle.forecast is some(saved) {
    Window { opens_on: seen.opens_on, closes_on: seen.closes_on }
        == bottle.own_dates.window(bottle.wine, saved.window)
      and seen.age_days == saved.as_of.day_number() - bottle.wine.born()
      and seen.effective_age_days == saved.effective_age
  }

  (forecast, shown) = (try bottle.forecast, try bottle.window())
  ForecastView {
    opens_on: shown.opens_on,
    closes_on: shown.closes_on,
    as_of: forecast.as_of,
    age_days: forecast.as_of.day_number() - bottle.wine.born(),
    effective_age_days: forecast.effective_age,
  }
}

data BottleView {
  id: Text,
  producer: Text,
  vintage: Int,
  style: Style,
  bottled_on: time.Date,
  stays: List<Stay>,
  drink_from: time.Date?,
  drink_by: time.Date?,
  forecast: ForecastView?,
}

BottleView is Json { writes_null = true }

fn view(cellar: Str, id: Str, bottle: Bottle) -> BottleView {
  Wine { vintage, style, bottled_on } = bottle.wine
  BottleView {
    id,
    producer: bottle.producer,
    vintage,
    style,
    bottled_on,
    stays: bottle.stays(cellar),
    drink_from: bottle.own_dates.drink_from,
    drink_by: bottle.own_dates.drink_by,
    forecast: forecast_view(bottle),
  }
}

type PageSize = Int where 1 <= it <= 1_000
data Wanted is http.Query { from: Text = "", limit: PageSize = 100 }

data BottlePage { bottles: List<BottleView>, next: Text? }
BottlePage is Json { writes_null = true }

fn list(caller: SignedIn<Text>, request: Request, cellar: Str, wanted: Wanted) -> BottlePage {
  database.read(request, state => {
    viewer = access.viewer_for(caller)
    _ = error.found(viewer.cellar(state, cellar))
    page = state.bottles.all()
      .under(viewer.key(cellar))
      .page(wanted.from, wanted.limit, ((_, _, id), stored) => {
        view(cellar, id, viewer.open(stored))
      })

    BottlePage { bottles: page.items, next: page.next }
  })
}

fn show(caller: SignedIn<Text>, request: Request, cellar: Str, id: Str) -> BottleView {
  database.read(request, state => {
    view(cellar, id, error.found(access.viewer_for(caller).bottle(state, cellar, id)))
  })
}

data NewBottle is Json {
  producer: Name,
  vintage: Vintage,
  style: Style,
  bottled_on: BottlingDate,
  arrived_on: time.Date? = none,
}

fn NewBottle.wine(self, now: Moment) -> Wine {
  error.check(@vintage <= @bottled_on.year, "a wine can't be bottled before its vintage")

  // It's already tomorrow in some time zones.
  error.check(@bottled_on <= time.date(now + 24h), "the bottling date is in the future")
  Wine { vintage: @vintage, style: @style, bottled_on: @bottled_on }
}

fn NewBottle.recorded_stays(self, cellar: Str, now: Moment) -> List<Stay> {
  from = @arrived_on else return []
  error.check(@bottled_on <= from, "a bottle can't arrive before its bottling date")
  error.check(from <= time.date(now + 24h), "the arrival date is in the future")
  [Stay { cellar, from }]
}

fn create(caller: SignedIn<Text>, request: Request, cellar: Str, new: NewBottle) -> Response {
  database.write(request, caller, (state, tx) => {
    viewer = access.writer_for(tx)
    _ = error.found(viewer.cellar(state, cellar))
    id = tx.new_id()
    bottle = Bottle {
      producer: new.producer,
      wine: new.wine(tx.now),
      recorded_stays: new.recorded_stays(cellar, tx.now),
    }

    state.bottles.insert(viewer.bottle_key(cellar, id), Private(tx.user_id, bottle))
    forecasts.request(edit state, edit tx, cellar)
    Created(view(cellar, id, bottle)).respond()
  })
}

fn delete(caller: SignedIn<Text>, request: Request, cellar: Str, id: Str) -> Response {
  database.write(request, caller, (state, tx) => {
    viewer = access.writer_for(tx)
    _ = error.found(viewer.bottle(state, cellar, id))
    state.bottles.remove(viewer.bottle_key(cellar, id))
    http.empty(204)
  })
}

// The saved forecast doesn't depend on these dates, so nothing has to be recomputed.
fn set_dates(
  caller: SignedIn<Text>,
  request: Request,
  cellar: Str,
  id: Str,
  dates: OwnDates,
) -> Response {
  database.write(request, caller, (state, tx) => {
    bottle = save_dates(edit state, access.writer_for(tx), cellar, id, dates)
    mail_plan.schedule(edit state, tx)
    http.json_of(202, view(cellar, id, bottle))
  })
}

fn save_dates(edit state: State, viewer: Viewer, cellar: Str, id: Str, dates: OwnDates) -> Bottle {
  spec key = viewer.bottle_key(cellar, id)
  claim if (old state).bottle(key) is some(was) {
    succeeds and result == Bottle { ..was, own_dates: dates } and state.bottle(key) == result
  } else {
    fails and identical(state, old state)
  }

  claim state.bottles.differs_only_at((old state).bottles, key)

  bottle = Bottle { ..error.found(viewer.bottle(state, cellar, id)), own_dates: dates }
  state.bottles.put(viewer.bottle_key(cellar, id), Private(viewer.collector(), bottle))
  bottle
}
