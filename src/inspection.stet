// What's on a tram now, and how worn it is.
import json { Json }
import sql { Row }
import server/db { Tx }
import server/http
import server/verbs { Verbs }
import ./access { AnyRole }
import ./duties { Booking, Duty }
import ./fitness { FittedPart, Mount, Obstacles }
import ./parts { Part }
import ./terms { Label }
import ./totals { Stint, Wear }
import ./trams { Position, Tram }

pub fn add_routes(edit router: http.Router<Text>) { router.query("GET /trams/:number", show_tram) }

data Placed is Row { tram_id: Int, position: Position }
data Fitted is Row { position_id: Int, part: Part }

// Whether the mount shows this position, and the part that was found there with its distances.
spec fn shows(mount: Mount, position: Position, fitted: [Fitted], stints: [Stint]) -> Bool {
  mount.position == position.name
    and mount.kind == position.kind
    and mount.is_required == position.is_required
    and if mount.part is some(part) {
      any each in fitted {
        each.position_id == position.id.value
          and part.serial == each.part.serial
          and part.limit_km == each.part.limit_km
          and part.total_km.units == totals.total_meters(each.part, stints)
          and part.unconfirmed_km.units == totals.unconfirmed_meters(each.part, stints)
          and part.pending_km.units == totals.pending_meters(each.part, stints)
      }
    } else {
      every each in fitted { each.position_id != position.id.value }
    }
}

// The constraint position_has_one_part sees to this.
spec fn has_one_part_in_each(fitted: [Fitted]) -> Bool {
  every a in fitted {
    every b in fitted {
      if a.position_id == b.position_id { a == b }
    }
  }
}

// `mounts` has each of the tram's positions, in the order that they were added.
pub data Inspected { tram: Tram, mounts: List<Mount> }

spec fn shows_each_position(
  found: Inspected,
  placed: [Placed],
  fitted: [Fitted],
  stints: [Stint],
) -> Bool {
  own = placed.filter(each => each.tram_id == found.tram.id.value)
  found.mounts.size == own.size
    and every i in 0..own.size { shows(found.mounts[i], own[i].position, fitted, stints) }
}

spec fn has_life_left(part: Part, stints: [Stint]) -> Bool {
  total = totals.total_meters(part, stints)
  at_worst = total + totals.unconfirmed_meters(part, stints)
  total < part.limit_km.units
    and at_worst < part.limit_km.units
    and at_worst + totals.pending_meters(part, stints) < part.limit_km.units
}

// The tram is inspected as if it had already been released for `duty`.
pub fn mounts(edit tx: Tx, tram: Tram, duty: Duty?) -> List<Mount> {
  claim if succeeds {
    last inspect(proposed: proposed) returned found
      and proposed?.duty == duty
      and (if proposed is some(booking) { booking.tram_id == tram.id.value })
      and found.size == 1
      and found[0].tram == tram
      and found[0].mounts == result
  }

  claim if fails { inspect failed }

  proposed = duty.map(wanted => Booking { tram_id: tram.id.value, duty: wanted })
  inspect(edit tx, [tram], proposed)[0].mounts
}

// It sends six queries at most, however many trams there are.
pub fn inspect(edit tx: Tx, fleet: [Tram], proposed: Booking?) -> List<Inspected> {
  claim if succeeds { result.map(found => found.tram) == fleet }

  claim if succeeds {
    last positions_of(fleet: fleet) returned placed
      and last parts_in(placed: placed) returned fitted
      and last totals.stints(part_ids: asked, proposed: proposed) returned stints
      and (every each in fitted { asked.has(each.part.id.value) })
      and every found in result { shows_each_position(found, placed, fitted, stints) }
  }

  // No part that has used up its life, may have or would on its duties, is on a tram that looks
  // fit.
  claim if succeeds {
    last positions_of returned placed
      and last parts_in returned fitted
      and last totals.stints returned stints
      and every found in result {
        if fitness.is_fit(found.mounts) and has_one_part_in_each(fitted) {
          every each in fitted {
            if is_on(each, found.tram, placed) { has_life_left(each.part, stints) }
          }
        }
      }
  }

  claim if fails {
    positions_of failed or parts_in failed or totals.stints failed
  }

  placed = positions_of(edit tx, fleet)
  fitted = parts_in(edit tx, placed)
  stints = totals.stints(edit tx, fitted.map(each => each.part.id.value), proposed)
  assemble(fleet, placed, fitted, stints)
}

spec fn is_on(fitted: Fitted, tram: Tram, placed: [Placed]) -> Bool {
  any each in placed {
    each.tram_id == tram.id.value and each.position.id.value == fitted.position_id
  }
}

fn assemble(fleet: [Tram], placed: [Placed], fitted: [Fitted], stints: [Stint]) -> List<Inspected> {
  claim result.map(found => found.tram) == fleet
  claim every found in result { shows_each_position(found, placed, fitted, stints) }

  by_tram = placed.group_by(each => each.tram_id)
  by_position = fitted.group_by(each => each.position_id)
  by_part = stints.group_by(stint => stint.stay.part_id)
  fleet.map(tram => Inspected {
    tram,
    mounts: (by_tram.get(tram.id.value) else []).map(each => {
      mount = Mount {
        position: each.position.name,
        kind: each.position.kind,
        is_required: each.position.is_required,
        part: by_position.get(each.position.id.value).map(held => {
          part = held[0].part
          own = by_part.get(part.id.value) else []
          prove fitted.has(held[0]) and held[0].position_id == each.position.id.value
          prove own == stints.filter(stint => stint.stay.part_id == part.id.value)
          proof totals.only_its_own_stints_count(part, stints)
          fitted_part(part, own)
        }),
      }

      prove shows(mount, each.position, fitted, stints)
      mount
    }),
  })
}

fn fitted_part(part: Part, stints: [Stint]) -> FittedPart {
  Wear { total_km, unconfirmed_km, pending_km, open_swaps } = totals.wear(part, stints)
  FittedPart {
    serial: part.serial,
    limit_km: part.limit_km,
    total_km,
    unconfirmed_km,
    pending_km,
    open_swaps,
  }
}

fn positions_of(edit tx: Tx, fleet: [Tram]) -> List<Placed> {
  tram_ids = fleet.map(tram => tram.id.value)
  tx.all<Placed>("select * from {access.positions()} where tram_id = any({tram_ids}) order by id")
}

fn parts_in(edit tx: Tx, placed: [Placed]) -> List<Fitted> {
  tx.all<Fitted>("""
    select fitting.position_id, part.*
    from {access.fittings()} join {access.parts()} on part.id = fitting.part_id
    where fitting.position_id = any({placed.map(each => each.position.id.value)})
      and fitting.removed_at is null
    """)
}

data TramShown is Json {
  number: Text,
  can_be_released: Bool,
  obstacles: Obstacles,
  positions: List<Mount>,
}

fn show_tram(_: AnyRole, edit tx: Tx, number: Label) -> TramShown {
  // It says that the tram can be released exactly when a release with no duty would be granted.
  claim if succeeds {
    last trams.find(number: number) returned tram
      and last mounts(tram: tram, duty: none) returned positions
      and result.positions == positions
      and result.can_be_released == fitness.is_fit(positions)
      and fitness.are_named(result.obstacles, positions)
  }

  tram = trams.find(edit tx, number)
  positions = mounts(edit tx, tram, none)
  obstacles = fitness.obstacles(positions)
  TramShown { number: tram.number, can_be_released: obstacles.is_empty(), obstacles, positions }
}
