// Supervisors release trams for passenger service, and cancel duties that won't be run.
import json { Json }
import sql { Row }
import server/db { Page, Tx }
import server/http
import server/owned
import server/row
import server/row_ids { Id }
import server/verbs { Verbs }
import ./access { AnyRole, Releases, Supervisor }
import ./duties { Duty }
import ./fitness { Mount, Obstacles, WornPart }
import ./inspection
import ./mileage { RunKm }
import ./refusals
import ./terms { Label, Reason }
import ./trams { Tram }

pub fn add_routes(edit router: http.Router<Text>) {
  // A repeat is checked afresh. Sending the first reply again could approve a tram whose part has
  // expired since.
  router.change("POST /trams/:number/releases", release, key: :ignored)
  router.change("POST /releases/:id/cancellation", cancel)
  router.query("GET /trams/:number/releases", list_releases)
}

// `empty_positions` is none if the release was saved before those were kept.
data Release is Json {
  id: Id<Releases>,
  released_by: Int,
  released_at: Moment,
  empty_positions: List<Text>?,
  duty: Duty? = none,
  cancelled_by: Int?,
  cancelled_at: Moment?,
  cancel_reason: Text?,
}

Release is Row { skip duty }
Release is row_ids.Searchable

// A row can't hold an optional record, so the duty's columns are read beside the rest.
data ReleaseRow is Row { release: Release, starts_at: Moment?, ends_at: Moment?, km: RunKm? }

fn ReleaseRow.duty(self) -> Duty? {
  Duty { starts_at: try @starts_at, ends_at: try @ends_at, km: try @km }
}

fn ReleaseRow.shown(self) -> Release { Release { ..@release, duty: @duty() } }

data NewRelease is Json { duty: Duty? = none }

// A release with no duty needs no body.
fn duty_in(body: http.Body, new: http.Later<NewRelease>) -> Duty? {
  if body.bytes.is_empty() { none } else { new.read().duty }
}

// Whether these are the names of all of the empty positions, required or not, in the tram's order.
pub spec fn are_all_empty_in(names: [Text], mounts: [Mount]) -> Bool {
  names == mounts.filter(mount => mount.part is none).map(mount => mount.position)
}

fn release(
  supervisor: Supervisor,
  edit tx: Tx,
  number: Label,
  body: http.Body,
  new: http.Later<NewRelease>,
) -> http.Response {
  // A release is only saved for a tram that has just been inspected and found fit for it.
  claim before save(_, _, released, duty, _) {
    last inspection.mounts(tram: released, duty: duty) returned mounts and fitness.is_fit(mounts)
  }

  // The tram that was asked for is released if it's fit. If not, the reply says what's in the way.
  claim if succeeds {
    last duty_in returned duty
      and last trams.find(number: number) returned tram
      and last inspection.mounts(tram: tram, duty: duty) returned mounts
      and if fitness.is_fit(mounts) {
        result.status == 201 and save(tram: tram, duty: duty) returned _
      } else {
        result.status == 409
          and result.bytes() is some(bytes)
          and any sent: Refusal { json.spells(bytes, sent) and explains(sent, mounts) }
      }
  }

  // It turns no tram down for any other reason.
  claim if fails {
    duty_in failed
      or trams.find failed
      or duties.check_is_free failed
      or duties.check_is_not_too_early failed
      or inspection.mounts failed
      or save failed
  }

  duty = duty_in(body, new)
  tram = trams.find(edit tx, number)
  if duty is some(wanted) {
    duties.check_is_free(edit tx, tram, wanted)
    duties.check_is_not_too_early(edit tx, tram, wanted)
  }

  mounts = inspection.mounts(edit tx, tram, duty)
  obstacles = fitness.obstacles(mounts)
  if not obstacles.is_empty() { return http.json(409, json.encode(refusal(tram, obstacles))) }

  empty_positions = mounts.filter(mount => mount.part is none).map(mount => mount.position)
  http.json(201, json.encode(save(supervisor, edit tx, tram, duty, empty_positions)))
}

fn save(
  supervisor: Supervisor,
  edit tx: Tx,
  tram: Tram,
  duty: Duty?,
  empty_positions: [Text],
) -> Release {
  saved = row.required(tx.execute_one<ReleaseRow>("""
    insert into {access.releases_to_record(supervisor)}
      (tram_id, released_by, released_at, empty_positions, starts_at, ends_at, km)
    values ({tram.id}, {supervisor.id}, {Clock.now()}, {empty_positions}::text[],
      {duty?.starts_at}, {duty?.ends_at}, {duty?.km})
    returning *
    """))
  if duty is not none { duties.refresh(edit tx, [saved.release.id.value]) }

  saved.shown()
}

data Refusal is Json { error: Text, code: Text, obstacles: Obstacles }

// The parts are named in its words too, for a client that only shows those.
spec fn explains(sent: Refusal, mounts: [Mount]) -> Bool {
  fitness.are_named(sent.obstacles, mounts)
    and (every part in sent.obstacles.expired { sent.error.contains(part.serial) })
    and (every part in sent.obstacles.unconfirmed { sent.error.contains(part.serial) })
    and every part in sent.obstacles.insufficient { sent.error.contains(part.serial) }
}

fn refusal(tram: Tram, obstacles: Obstacles) -> Refusal {
  claim every part in obstacles.expired { result.error.contains(part.serial) }
  claim every part in obstacles.unconfirmed { result.error.contains(part.serial) }
  claim every part in obstacles.insufficient { result.error.contains(part.serial) }

  expired = obstacles.expired.map(part => "{name_of(part)} has used up its life")
  unconfirmed = obstacles.unconfirmed.map(part => "{name_of(part)} may have used up its life")
  insufficient = obstacles.insufficient.map(part => "{name_of(part)} would use up its life")
  empty = obstacles.empty_positions.map(position => "{position} is empty")
  reasons = expired + unconfirmed + insufficient + empty
  Refusal {
    error: "Tram {tram.number} can't be released: {reasons.join(", ")}.",
    code: "not_fit",
    obstacles,
  }
}

fn name_of(part: WornPart) -> Text { "part {part.serial} at {part.position}" }

data Cancellation is Json { reason: Reason }

fn cancel(supervisor: Supervisor, edit tx: Tx, id: Int, cancellation: Cancellation) -> Release {
  if tx.one<Int>("select id from {access.releases()} where id = {id}") is none {
    fail refusals.unknown("unknown_release", `There's no release {id}.`, [("id", "{id}")])
  }

  cancelled = tx.execute_one<ReleaseRow>("""
    update {access.releases_to_cancel(supervisor)}
    set cancelled_by = {supervisor.id}, cancelled_at = {Clock.now()},
      cancel_reason = {cancellation.reason}
    where id = {id} and exists (select 1 from {access.outstanding()} where release_id = {id})
    returning *
    """)
    else fail refusals.conflict("not_outstanding", `Release {id} has no outstanding duty.`, [
      ("id", "{id}"),
    ])

  duties.refresh(edit tx, [id])
  cancelled.shown()
}

fn list_releases(
  _: AnyRole,
  edit tx: Tx,
  number: Label,
  paging: owned.Wanted<100>,
) -> Page<Release> {
  tram = trams.find(edit tx, number)
  own = access.releases().where("tram_id = {tram.id}")
  page = tx.page<ReleaseRow>(own, "id desc", paging.page())
  Page { items: page.items.map(each => each.shown()), next: page.next }
}
