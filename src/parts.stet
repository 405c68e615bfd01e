// The register of numbered parts.
import error
import json { Json }
import sql { Row }
import server/db { Page, Tx }
import server/http { Created, SignedIn }
import server/owned
import server/row_ids { Id }
import server/verbs { Verbs }
import ./access { Mechanic, Parts }
import ./refusals
import ./terms { Kind, Km, Serial }

pub fn add_routes(edit router: http.Router<Text>) {
  router.change("POST /parts", add_part)
  router.read("GET /parts", list_parts)
}

// `prior_km` is what the part had run before this service followed it.
pub data Part is Json, Row { id: Id<Parts>, serial: Text, kind: Kind, limit_km: Km, prior_km: Km }

pub fn find(edit tx: Tx, serial: Str) -> Part {
  tx.one<Part>("select * from {access.parts()} where upper(serial) = upper({serial})")
    else fail refusals.unknown("unknown_part", `There's no part {serial}.`, [("serial", serial)])
}

type LimitKm = Km where 0 < it <= 100_000_000, "must be over 0, and at most 100000000"
type PriorKm = Km where 0 <= it <= 100_000_000, "must be 0 to 100000000"

data NewPart is Json { serial: Serial, kind: Kind, limit_km: LimitKm, prior_km: PriorKm = 0 }

fn add_part(mechanic: Mechanic, edit tx: Tx, new: NewPart) -> Created<Part> {
  part = tx.execute_one<Part>("""
    insert into {access.parts_to_add(mechanic)} (serial, kind, limit_km, prior_km)
    values ({new.serial}, {new.kind}, {new.limit_km}, {new.prior_km})
    on conflict do nothing returning *
    """)
    else fail error.conflict("there's already a part with that serial", "serial_taken")

  Created(part)
}

fn list_parts(_: SignedIn<Text>, paging: owned.Wanted<100>) -> Page<Part> {
  db.page<Part>(access.parts(), "serial, id", paging.page())
}
