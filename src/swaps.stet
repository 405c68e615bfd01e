// Mechanics record what came off a position, what went on, and when.
import error
import json { Json }
import sql { Row }
import server/db { Page, Tx }
import server/http { Created }
import server/owned
import server/row
import server/row_ids { Id }
import server/verbs { Verbs }
import ./access { AnyRole, Mechanic, Swaps }
import ./fittings
import ./parts
import ./refusals
import ./terms { Label, Reason, Serial }
import ./trams { Position }

pub fn add_routes(edit router: http.Router<Text>) {
  router.change("POST /swaps", record_swaps)
  router.change("POST /swaps/correction", correct_swaps)
  router.query("GET /trams/:number/swaps", list_swaps)
}

data NewSwap is Json {
  tram: Label,
  position: Label,
  off: Serial? = none,
  on: Serial? = none,
  at: Moment? = none,  // If it's left out, the swap has just happened.
  is_out_of_order: Bool = false,
}

data Swap is Json, Row {
  id: Id<Swaps>,
  tram: Text,
  position: Text,
  off: Text?,
  on: Text?,
  at: Moment,
  is_out_of_order: Bool,
  recorded_by: Int,
  recorded_at: Moment,
  voided_by: Int?,
  voided_at: Moment?,
  void_reason: Text?,
}

type Batch = List<NewSwap> where it.size <= 200, "must have at most 200 swaps"
type NonEmptyBatch = Batch where not it.is_empty(), "can't be empty"
data NewSwaps is Json { swaps: NonEmptyBatch }
data Recorded is Json { swaps: List<Swap> }

fn record_swaps(mechanic: Mechanic, edit tx: Tx, new: NewSwaps) -> Created<Recorded> {
  Created(Recorded { swaps: record(mechanic, edit tx, new.swaps, also_changed: Set()) })
}

type SwapIds = List<Int> where 1 <= it.size <= 200, "must have 1 to 200 ids"
data Correction is Json { reason: Reason, void: SwapIds, replacements: Batch = [] }
data Corrected is Json { voided: List<Swap>, replacements: List<Swap> }

// It takes several swaps, since some mistakes can't be mended one at a time, as when two serials
// were written on each other's sheets.
fn correct_swaps(mechanic: Mechanic, edit tx: Tx, correction: Correction) -> Corrected {
  // Taking a missing time as now would give the old part all of the distance since the swap.
  if correction.replacements.any(swap => swap.at is none) {
    fail error.bad_request("a replacement has to say when it happened", "needs_time")
  }

  var position_ids = Set<Int>()
  for id in Set.of(correction.void) {
    position_id = tx.execute_one<Int>("""
      update {access.swaps_to_record(mechanic)}
      set voided_by = {mechanic.id}, voided_at = {Clock.now()}, void_reason = {correction.reason}
      where id = {id} returning position_id
      """)
      else fail refusals.unknown("unknown_swap", `There's no swap {id}, or it's already void.`, [
        ("id", "{id}"),
      ])
    position_ids.add(position_id)
  }

  replacements = record(mechanic, edit tx, correction.replacements, also_changed: position_ids)
  Corrected { voided: with_ids(edit tx, correction.void), replacements }
}

// The swaps are judged together, in any order, and saved all or not at all. `also_changed` has the
// positions whose swaps this transaction has voided.
fn record(
  mechanic: Mechanic,
  edit tx: Tx,
  swaps: [NewSwap],
  take also_changed: Set<Int>,
) -> List<Swap> {
  now = now_for(swaps)
  var ids = List<Int>(), may_repeat = List<Int>(), position_ids = also_changed
  for swap in swaps {
    position = trams.find_position(edit tx, swap.tram, swap.position)
    id = insert(mechanic, edit tx, position, swap, now)
    ids.push(id)
    if swap.is_out_of_order and swap.at is none { may_repeat.push(id) }
    position_ids.add(position.id.value)
  }

  check_repeats(edit tx, may_repeat, new_ids: ids)
  fittings.rebuild(mechanic, edit tx, position_ids, ids)
  fittings.check_removals(edit tx, ids)
  with_ids(edit tx, ids)
}

// A swap with no time gets this one. It's a whole millisecond, which any client can send back
// exactly, unless one of the swaps is later than that.
fn now_for(swaps: [NewSwap]) -> Moment {
  claim last Clock.now returned clock and result <= clock and every swap in swaps {
    if swap.at is some(at) and at <= clock { at <= result }
  }

  exact = Clock.now()
  rounded = exact.round_down(1ms)
  if swaps.any(swap => swap.at is some(at) and at > rounded) { exact } else { rounded }
}

fn insert(mechanic: Mechanic, edit tx: Tx, position: Position, new: NewSwap, now: Moment) -> Int {
  if new.off is none and new.on is none { fail error.bad_request("a swap needs off, on or both") }

  // So the part that a position's last swap put on is the one that's there now.
  at = new.at else now
  refusals.check_has_passed(at, now, "a swap can't be in the future")

  off = part_for(edit tx, position, new.off)
  on = part_for(edit tx, position, new.on)
  row.required(tx.execute_one<Int>("""
    insert into {access.swaps_to_record(mechanic)}
      (position_id, happened_at, off_part_id, on_part_id, is_out_of_order, recorded_by, recorded_at)
    values ({position.id}, {at}, {off}, {on}, {new.is_out_of_order}, {mechanic.id}, {now})
    returning id
    """))
}

// A marked swap with no time would fit in again each time that it's sent. This fails with 409 if
// one of `ids` has the same parts as what was its position's latest swap before `new_ids` were
// added.
fn check_repeats(edit tx: Tx, ids: [Int], new_ids: [Int]) {
  if ids.is_empty() { return }

  id = tx.one<Int>("""
    select swap.id
    from {access.swaps()} cross join lateral (
      select saved.off_part_id, saved.on_part_id from {access.swaps()} saved
      where saved.position_id = swap.position_id and saved.id <> all({new_ids})
      order by saved.happened_at desc limit 1) latest
    where swap.id = any({ids})
      and (swap.off_part_id, swap.on_part_id) is not distinct from (latest.off_part_id, latest.on_part_id)
    order by swap.id limit 1
    """)
    else return
  repeat = with_ids(edit tx, [id])[0]
  fail refusals.conflict(
    "repeated_swap",
    `That's already the latest swap at {position} on tram {tram}. To enter it again, give its time.`,
    [("tram", repeat.tram), ("position", repeat.position)],
  )
}

fn part_for(edit tx: Tx, position: Position, serial: Serial?) -> Int? {
  part = parts.find(edit tx, try serial)
  if part.kind != position.kind {
    fail refusals.conflict("wrong_kind", `Part {serial} isn't of the kind that {position} takes.`, [
      ("serial", part.serial),
      ("position", position.name),
    ])
  }

  part.id.value
}

fn named_swaps() -> sql.Rows<Swap> {
  """
    select swap.*, swap.happened_at as at, tram.number as tram, position.name as position,
      removed.serial as off, fitted.serial as on
    from {access.swap_history()}
      join {access.positions()} on position.id = swap.position_id
      join {access.trams()} on tram.id = position.tram_id
      left join {access.parts()} removed on removed.id = swap.off_part_id
      left join {access.parts()} fitted on fitted.id = swap.on_part_id
    """
}

fn with_ids(edit tx: Tx, ids: [Int]) -> List<Swap> {
  tx.all<Swap>("select * from {named_swaps()} where id = any({ids}) order by id")
}

fn list_swaps(_: AnyRole, edit tx: Tx, number: Label, paging: owned.Wanted<100>) -> Page<Swap> {
  tram = trams.find(edit tx, number)
  tx.page<Swap>(named_swaps().where("tram = {tram.number}"), "at desc, id desc", paging.page())
}
