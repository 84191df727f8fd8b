// Forecasts when each bottle in a cellar will be ready to drink.
//
// Where things are:
// - The rules, on plain values: aging, storage, window, own_dates, thinning, log_format and notice.
// - The data: state has the rows, state_rules and quotas say what may be saved, and access says who
//   may see it.
// - The routes: accounts, cellars, bottles, moves and logs. The last reads an upload with forms,
//   charges it by allowance and saves it with log_edits.
// - In the background: forecasts recomputes windows. mail_plan says when to look for mail,
//   reminders sends it, digest words it, and wrong_clock repairs it.
//
// What must never happen (see NOTES.md), and what stops it:
// - A window opens too soon, closes before it opens, or is put off by warmth. window.stet's claims
//   rule those out, and `State.rules` checks the first two again. own_dates.stet's claims rule
//   them out whatever dates an owner sets.
// - An owner's dates are lost, or leave a trace in a forecast. They're saved beside it, and only
//   `Bottle.window` puts the two together. Each function that edits a bottle claims what it keeps.
// - An upload is accepted without one of its logs. forms.stet refuses a form that has a reading
//   outside its files, and forms.tests tries every small form.
// - A reading is lost or saved out of order. log_edits.stet's claims and `State.rules` rule that
//   out.
// - Thinning loses an hour's last reading, or touches what it wasn't asked to. The claims in
//   thinning.stet and on `log_edits.thin_log` rule that out.
// - A removal leaves a reading on its days, or takes any other. The claims on
//   `log_edits.remove_readings` rule that out.
// - A log is saved and never reaches the bottles. `State.rules` has that change put each cellar
//   that holds one out of date and give it a job, and forecast_proofs.stet shows that the job
//   leaves no bottle out. `State.add_to_change` keeps track of which cellars those are.
// - A move changes the past, or loses or copies a bottle. The claims in window.stet and on
//   `moves.move_bottles` rule that out, and a unique index checks for copies again.
// - A restaurant holds up a hobbyist. forecasts.stet gives collectors turns, and a claim below
//   keeps their uploads, thinnings and removals within what allowance.stet gives them.
// - An owner is mailed over and over, or not warned. notice.stet's claims say when mail is due, and
//   `State.rules` keeps a time to look for it.
// - A wrong clock silences mail. wrong_clock.stet mends what it left, and mail_model.tests
//   draws moves of the clock.
// - A sensor is shut out while it's at work. `accounts.options` says when a token ends, and
//   tokens.tests draws sequences of uploads, pauses, logouts and crashes.
// - Someone reads or changes another collector's rows. access.stet's claims and `State.rules`
//   refuse that, whichever route tries.
// - A collector's rows are kept after they leave. `State.remove_collector` won't compile until it
//   lists every table.

import cores
import settings
import system
import server/auth
import server/config
import server/http
import server/members
import server/private_rows
import server/rate
import server/saved_state
import server/work_queue
import ./access
import ./accounts
import ./allowance { usual_allowance }
import ./bottles
import ./cellars
import ./forecasts { BatchSize }
import ./log_edits
import ./logs
import ./mailer { Mailer }
import ./moves
import ./reminders
import ./state { database }
import ./thinning
import ./wrong_clock

// A saved row can only be read for its owner. That takes this claim and those in access.stet. It
// trusts sign-in, and doesn't hide keys, counts or what's in an index.
claim never uses private_rows.read_as except [
  access.viewer_for,
  access.writer_for,
  access.viewer_for_job,
]

// Whichever route or job adds, thins or removes readings, it has first been charged for the work.
claim before log_edits.add_readings { rate.enforce returned _ }
claim before log_edits.thin_log { rate.enforce returned _ }
claim before log_edits.remove_readings { rate.enforce returned _ }

// Nothing is thinned or removed unless its owner asks.
claim never uses thinning.thinned except [logs.thin_route]
claim never uses log_edits.remove_readings except [logs.removal_route]

fn add_routes(
  edit router: http.Router<Text>,
  sender: Mailer,
  batch_size: BatchSize,
  allowance: rate.Rate,
) {
  from sender

  accounts.add_routes(edit router, sender)
  cellars.add_routes(edit router)
  bottles.add_routes(edit router)
  moves.add_routes(edit router)
  logs.add_routes(edit router, allowance)
  forecasts.add_background_work(edit router, batch_size)
  reminders.add_background_work(edit router, sender)
  wrong_clock.add_background_work(edit router)
  router.health("/healthz", () => true)
}

fn sign_in(request: http.SignInRequest) -> auth.SignIn<Text> {
  members.identify_caller(request, database.members())
}

// README.md lists the settings.
pub fn main() { serve(batch_size: 500, allowance: usual_allowance) }

// Tests pass smaller limits, so that a few bottles take several turns, and a few readings use up
// the allowance for rewriting logs.
pub fn serve(batch_size: BatchSize, allowance: rate.Rate) {
  system.private_file_modes()  // so that this machine's other users can't read what it saves
  host = settings.host("HOST") else "127.0.0.1"
  port = settings.port("PORT") else 8080
  http_config = http.Config { max_body: 65_536, logged_params: ["cellar", "id"] }

  // Check the settings first, since opening the data may upgrade it, and that can't be undone.
  http_config.validate(host)
  _ = mailer.from_settings()  // Each core makes its own below.
  options = saved_state.Options { members: accounts.options }
  with saved_state.Store = database.open(options),
      forecasts.Turns = work_queue.new(forecasts.max_jobs, reserve: 0) {
    cores.each(config.core_count(port), _ => {
      sender = mailer.from_settings()
      http.serve(
        host,
        port,
        http_config,
        sign_in,
        http.coded_errors,
        router => add_routes(edit router, sender, batch_size, allowance),
        store: database.upkeep(),
      )
    })
  }
}
