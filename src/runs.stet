// Dispatchers log the distance that each tram ran in a day, with the times that it went out and
// came in. A day can be logged as several runs, which makes a swap between two of them exact.
import error
import json { Json }
import sql { Row }
import server/db { Page, Tx }
import server/http { Created }
import server/owned
import server/row
import server/row_ids { Id }
import server/verbs { Verbs }
import ./access { AnyRole, Dispatcher, Runs }
import ./duties
import ./mileage { RunKm }
import ./refusals
import ./terms { Km, Label, Reason }
import ./trams

pub fn add_routes(edit router: http.Router<Text>) {
  router.change("POST /runs", log_run)
  router.change("POST /runs/:id/correction", correct_run)
  router.query("GET /trams/:number/runs", list_runs)
}

data NewRun is Json {
  tram: Label,
  started_at: Moment,
  ended_at: Moment,
  km: RunKm,
  settles: List<Int> = [],
}

data LoggedRun is Json, Row {
  id: Id<Runs>,
  started_at: Moment,
  ended_at: Moment,
  km: Km,
  settles: List<Int>,
  recorded_by: Int,
  recorded_at: Moment,
  voided_by: Int?,
  voided_at: Moment?,
  void_reason: Text?,
}

fn log_run(dispatcher: Dispatcher, edit tx: Tx, new: NewRun) -> Created<LoggedRun> {
  Created(insert(dispatcher, edit tx, new))
}

// The distance has been run, so it's logged even if the tram wasn't released.
fn insert(dispatcher: Dispatcher, edit tx: Tx, new: NewRun) -> LoggedRun {
  if not mileage.fits_in_a_day(new.started_at, new.ended_at) {
    fail error.bad_request("a run has to end after it starts, and within 25 hours", "not_a_day")
  }

  now = Clock.now()
  refusals.check_has_passed(new.ended_at, now, "a run can't end in the future")

  tram = trams.find(edit tx, new.tram)
  id = tx.execute_one<Int>("""
    insert into {access.runs_to_log(dispatcher)}
      (tram_id, started_at, ended_at, km, recorded_by, recorded_at)
    values ({tram.id}, {new.started_at}, {new.ended_at}, {new.km}, {dispatcher.id}, {now})
    on conflict do nothing returning id
    """)
    else fail error.conflict("the tram already has a run in those hours", "runs_overlap")
  duties.settle(dispatcher, edit tx, tram, id, new.settles)
  with_id(edit tx, id)
}

data Correction is Json { reason: Reason, replacement: NewRun? = none }
data Corrected is Json { voided: LoggedRun, replacement: LoggedRun? }

// Both halves are one transaction, so no release sees the tram with the distance missing.
fn correct_run(dispatcher: Dispatcher, edit tx: Tx, id: Int, correction: Correction) -> Corrected {
  _ = tx.execute_one<Int>("""
    update {access.runs_to_log(dispatcher)}
    set voided_by = {dispatcher.id}, voided_at = {Clock.now()}, void_reason = {correction.reason}
    where id = {id} returning id
    """)
    else fail refusals.unknown("unknown_run", `There's no run {id}, or it's already void.`, [
      ("id", "{id}"),
    ])

  voided = with_id(edit tx, id)
  duties.refresh(edit tx, voided.settles)

  new = correction.replacement else return Corrected { voided, replacement: none }
  Corrected { voided, replacement: insert(dispatcher, edit tx, new) }
}

fn with_settles(runs: sql.Rows<Runs>) -> sql.Rows<LoggedRun> {
  """
    select run.*,
      array(select settlement.release_id from {access.settlements()}
        where settlement.run_id = run.id order by settlement.id) as settles
    from {runs}
    """
}

fn with_id(edit tx: Tx, id: Int) -> LoggedRun {
  row.required(
    tx.one<LoggedRun>("select * from {with_settles(access.run_history())} where id = {id}")
  )
}

fn list_runs(_: AnyRole, edit tx: Tx, number: Label, paging: owned.Wanted<100>) -> Page<LoggedRun> {
  tram = trams.find(edit tx, number)
  tx.page<LoggedRun>(
    with_settles(access.run_history().where("tram_id = {tram.id}")),
    "started_at desc, id desc",
    paging.page(),
  )
}
