// What's on a tram now, and how worn it is.
import json { Json }
import sql { Row }
import server/db { Tx }
import server/http { SignedIn }
import server/verbs { Verbs }
import ./access
import ./fitness { FittedPart, Mount, Obstacles }
import ./parts { Part }
import ./terms { Label }
import ./totals { Stint, Wear }
import ./trams { Position, Tram }

pub fn add_routes(edit router: http.Router<Text>) { router.query("GET /trams/:number", show_tram) }

data Fitted is Row { position_id: Int, part: Part }

// Whether the mount shows this position, and the part that was found there with its distances.
spec fn shows(mount: Mount, position: Position, fitted: [Fitted], stints: [Stint]) -> Bool {
  mount.position == position.name
    and mount.kind == position.kind
    and mount.is_required == position.is_required
    and if mount.part is some(part) {
      any each in fitted {
        each.position_id == position.id.value
          and part.serial == each.part.serial
          and part.limit_km == each.part.limit_km
          and part.total_km.units == totals.total_meters(each.part, stints)
          and part.unconfirmed_km.units == totals.unconfirmed_meters(each.part, stints)
      }
    } else {
      every each in fitted { each.position_id != position.id.value }
    }
}

// The constraint position_has_one_part sees to this.
spec fn has_one_part_in_each(fitted: [Fitted]) -> Bool {
  every a in fitted {
    every b in fitted {
      if a.position_id == b.position_id { a == b }
    }
  }
}

// Returns each of the tram's positions, in the order that they were added.
pub fn mounts(edit tx: Tx, tram: Tram) -> List<Mount> {
  claim if succeeds {
    last positions_of(tram: tram) returned positions
      and last parts_in(positions: positions) returned fitted
      and last totals.stints(part_ids: asked) returned stints
      and (every each in fitted { asked.has(each.part.id.value) })
      and result.size == positions.size
      and every i in 0..positions.size { shows(result[i], positions[i], fitted, stints) }
  }

  // No part that has used up its life, or may have, can be on a tram that looks fit.
  claim if succeeds and fitness.is_fit(result) {
    last positions_of returned positions
      and last parts_in returned fitted
      and last totals.stints returned stints
      and every each in fitted {
        if has_one_part_in_each(fitted)
            and positions.any(held => held.id.value == each.position_id) {
          totals.total_meters(each.part, stints) < each.part.limit_km.units
            and totals.total_meters(each.part, stints)
                + totals.unconfirmed_meters(each.part, stints)
              < each.part.limit_km.units
        }
      }
  }

  claim if fails {
    positions_of failed or parts_in failed or totals.stints failed
  }

  positions = positions_of(edit tx, tram)
  fitted = parts_in(edit tx, positions)
  stints = totals.stints(edit tx, fitted.map(each => each.part.id.value))

  positions.map(position => Mount {
    position: position.name,
    kind: position.kind,
    is_required: position.is_required,
    part: fitted
      .first_where(each => each.position_id == position.id.value)
      .map(each => fitted_part(each.part, stints)),
  })
}

fn fitted_part(part: Part, stints: [Stint]) -> FittedPart {
  Wear { total_km, unconfirmed_km, open_swaps } = totals.wear(part, stints)
  FittedPart { serial: part.serial, limit_km: part.limit_km, total_km, unconfirmed_km, open_swaps }
}

fn positions_of(edit tx: Tx, tram: Tram) -> List<Position> {
  tx.all<Position>("select * from {access.positions()} where tram_id = {tram.id} order by id")
}

fn parts_in(edit tx: Tx, positions: [Position]) -> List<Fitted> {
  tx.all<Fitted>("""
    select fitting.position_id, part.*
    from {access.fittings()} join {access.parts()} on part.id = fitting.part_id
    where fitting.position_id = any({positions.map(position => position.id.value)})
      and fitting.removed_at is null
    """)
}

data TramShown is Json {
  number: Text,
  can_be_released: Bool,
  obstacles: Obstacles,
  positions: List<Mount>,
}

fn show_tram(_: SignedIn<Text>, edit tx: Tx, number: Label) -> TramShown {
  // It says that the tram can be released exactly when a release would be granted.
  claim if succeeds {
    last trams.find(number: number) returned tram
      and last mounts(tram: tram) returned positions
      and result.positions == positions
      and result.can_be_released == fitness.is_fit(positions)
      and fitness.are_named(result.obstacles, positions)
  }

  tram = trams.find(edit tx, number)
  positions = mounts(edit tx, tram)
  obstacles = fitness.obstacles(positions)
  TramShown { number: tram.number, can_be_released: obstacles.is_empty(), obstacles, positions }
}
