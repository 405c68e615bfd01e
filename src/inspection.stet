// What's on a tram now, and how worn it is.
import json { Json }
import sql { Row }
import server/db { Tx }
import server/http { SignedIn }
import server/verbs { Verbs }
import ./access
import ./fitness { FittedPart, Mount, Obstacles }
import ./parts { Part }
import ./terms { Label }
import ./totals
import ./trams { Position, Tram }

pub fn add_routes(edit router: http.Router<Text>) { router.query("GET /trams/:number", show_tram) }

data Fitted is Row { position_id: Int, part: Part }

// Returns each of the tram's positions, in the order that they were added.
pub fn mounts(edit tx: Tx, tram: Tram) -> List<Mount> {
  positions =
    tx.all<Position>("select * from {access.positions()} where tram_id = {tram.id} order by id")
  fitted = tx.all<Fitted>("""
    select fitting.position_id, part.*
    from {access.fittings()} join {access.parts()} on part.id = fitting.part_id
    where fitting.position_id = any({positions.map(position => position.id.value)})
      and fitting.removed_at is null
    """)
  stints = totals.stints(edit tx, fitted.map(each => each.part.id.value))

  positions.map(position => Mount {
    position: position.name,
    kind: position.kind,
    is_required: position.is_required,
    part: fitted.first_where(each => each.position_id == position.id.value).map(each => FittedPart {
      serial: each.part.serial,
      limit_km: each.part.limit_km,
      total_km: totals.total_km(each.part, stints),
    }),
  })
}

data TramShown is Json {
  number: Text,
  can_be_released: Bool,
  obstacles: Obstacles,
  positions: List<Mount>,
}

fn show_tram(_: SignedIn<Text>, edit tx: Tx, number: Label) -> TramShown {
  tram = trams.find(edit tx, number)
  positions = mounts(edit tx, tram)
  obstacles = fitness.obstacles(positions)
  TramShown { number: tram.number, can_be_released: obstacles.is_empty(), obstacles, positions }
}
