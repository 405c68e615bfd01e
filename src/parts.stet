// The register of numbered parts.
import error
import format { Flat }
import json { Json }
import sql { Row }
import server/db { Page, Tx }
import server/http { Created }
import server/owned
import server/row
import server/row_ids { Id }
import server/verbs { Verbs }
import ./access { AnyRole, Mechanic, Parts, Supervisor }
import ./fittings
import ./refusals
import ./terms { Kind, Km, Reason, Serial }

pub fn add_routes(edit router: http.Router<Text>) {
  router.change("POST /parts", add_part)
  router.read("GET /parts", list_parts)
  router.change("POST /parts/:serial*/correction", correct_part)
  router.change("POST /parts/:serial*/scrapping", scrap_part)
}

// `prior_km` is what the part had run before this service followed it.
pub data Part is Json, Row { id: Id<Parts>, serial: Text, kind: Kind, limit_km: Km, prior_km: Km }

pub fn find(edit tx: Tx, serial: Str) -> Part {
  tx.one<Part>("select * from {access.parts()} where upper(serial) = upper({serial})")
    else fail refusals.unknown("unknown_part", `There's no part {serial}.`, [("serial", serial)])
}

// A part as the register shows it. The last three are none unless it has been scrapped.
pub data Entry is Json, Row {
  part: Flat<Part>,
  scrapped_by: Int?,
  scrapped_at: Moment?,
  scrap_reason: Text?,
}

fn entries() -> sql.Rows<Entry> {
  """
    select part.*, scrapping.scrapped_by, scrapping.scrapped_at, scrapping.scrap_reason
    from {access.parts()} left join {access.scrappings()} on scrapping.part_id = part.id
    """
}

pub fn entry_of(edit tx: Tx, part: Part) -> Entry {
  row.required(tx.one<Entry>("select * from {entries()} where id = {part.id}"))
}

type LimitKm = Km where 0 < it <= 100_000_000, "must be over 0, and at most 100000000"
type PriorKm = Km where 0 <= it <= 100_000_000, "must be 0 to 100000000"

// A path can't hold these, even with %2F. A swap takes any Serial, so that such a part can still
// come off if it's already registered.
type NewSerial = Serial
  where not it.split('/').any(piece => piece is "." | ".."), "can't have just . or .. after a /"

data NewPart is Json { serial: NewSerial, kind: Kind, limit_km: LimitKm, prior_km: PriorKm = 0 }

fn add_part(mechanic: Mechanic, edit tx: Tx, new: NewPart) -> Created<Part> {
  part = tx.execute_one<Part>("""
    insert into {access.parts_to_add(mechanic)} (serial, kind, limit_km, prior_km)
    values ({new.serial}, {new.kind}, {new.limit_km}, {new.prior_km})
    on conflict do nothing returning *
    """)
    else fail error.conflict("there's already a part with that serial", "serial_taken")

  Created(part)
}

fn list_parts(_: AnyRole, paging: owned.Wanted<100>) -> Page<Entry> {
  db.page<Entry>(entries(), "serial, id", paging.page())
}

// A field that's left out stays as it is.
data Correction is Json {
  reason: Reason,
  kind: Kind? = none,
  limit_km: LimitKm? = none,
  prior_km: PriorKm? = none,
}

// This can give an expired part more life, so it's for supervisors alone.
fn correct_part(
  supervisor: Supervisor,
  edit tx: Tx,
  serial: http.WithSlashes,
  correction: Correction,
) -> Entry {
  part = find(edit tx, serial.text)
  corrected = Part {
    ..copy part,
    kind: correction.kind else part.kind,
    limit_km: correction.limit_km else part.limit_km,
    prior_km: correction.prior_km else part.prior_km,
  }

  if corrected == part { return entry_of(edit tx, part) }

  tx.execute("""
    insert into {access.part_corrections_to_record(supervisor)}
      (part_id, old_kind, old_limit_km, old_prior_km, reason, corrected_by, corrected_at)
    values ({part.id}, {part.kind}, {part.limit_km}, {part.prior_km}, {correction.reason},
      {supervisor.id}, {Clock.now()})
    """)
  tx.save(access.parts_to_correct(supervisor), part, corrected)
  entry_of(edit tx, corrected)
}

data Scrapping is Json { reason: Reason }

fn scrap_part(
  supervisor: Supervisor,
  edit tx: Tx,
  serial: http.WithSlashes,
  scrapping: Scrapping,
) -> Entry {
  part = find(edit tx, serial.text)
  fittings.check_is_off(edit tx, part.id.value)
  _ = tx.execute_one<Int>("""
    insert into {access.scrappings_to_record(supervisor)}
      (part_id, scrapped_by, scrapped_at, scrap_reason)
    values ({part.id}, {supervisor.id}, {Clock.now()}, {scrapping.reason})
    on conflict do nothing returning part_id
    """)
    else fail error.conflict("that part is already scrapped", "already_scrapped")

  entry_of(edit tx, part)
}

pub data PastCorrection is Json, Row {
  old_kind: Kind,
  old_limit_km: Km,
  old_prior_km: Km,
  reason: Text,
  corrected_by: Int,
  corrected_at: Moment,
}

pub fn past_corrections(edit tx: Tx, part: Part) -> List<PastCorrection> {
  tx.all<PastCorrection>(
    "select * from {access.part_corrections()} where part_id = {part.id} order by id"
  )
}
