// Keeps the table of fittings in step with the swaps, which are the record that it's made from.
import error
import sql { Row }
import server/db { Tx }
import server/row
import ./access { Mechanic }
import ./refusals
import ./timeline { Conflict, Fitting, Swap }

// Call this once in any transaction that changes these positions' swaps, or the database's rules
// will refuse the commit. It fails with 409 if the swaps now contradict each other, put a part in
// two places, or put a scrapped part to use.
pub fn rebuild(mechanic: Mechanic, edit tx: Tx, position_ids: Set<Int>, new_swap_ids: [Int]) {
  // No part that was found to be scrapped is put on record as being on a tram now.
  claim before add(_, _, _, added) {
    last scrapped_among(part_ids: asked) returned found
      and asked.has(added.part_id)
      and if added.period.removed_at is none {
        every each in found { each.part_id != added.part_id }
      }
  }

  table = access.fittings_to_rebuild(mechanic)
  var missing = List<(Int, Fitting)>()
  for position_id in position_ids {
    wanted = Set.of(from_swaps(edit tx, position_id, new_swap_ids))
    stored = Set.of(tx.all<Fitting>("select * from {table} where position_id = {position_id}"))
    stale = stored.difference(wanted).map(fitting => fitting.swap_id)
    tx.execute("delete from {table} where swap_id = any({stale})")
    for fitting in wanted.difference(stored) { missing.push((position_id, fitting)) }
  }

  // It goes by the fittings and not the new swaps, since voiding a removal puts a part back on too.
  check_scrapped(edit tx, missing.map(((_, fitting)) => fitting))

  // These wait until every stale fitting has gone, so that two parts can trade places.
  for (position_id, fitting) in missing { add(mechanic, edit tx, position_id, fitting) }
}

// A mark only excuses a swap that's new, or was open before this transaction. The position's stored
// fittings tell that, since they haven't been rebuilt yet.
fn from_swaps(edit tx: Tx, position_id: Int, new_swap_ids: [Int]) -> List<Fitting> {
  swaps = tx.all<Swap>("""
    select id, happened_at as at, off_part_id as off, on_part_id as on,
      is_out_of_order and (id = any({new_swap_ids}) or off_part_id is distinct from (
        select fitting.part_id from {access.fittings()}
        where fitting.position_id = swap.position_id and fitting.removed_at = swap.happened_at))
        as may_be_open
    from {access.swaps()} where position_id = {position_id} order by happened_at, id
    """)
  timeline.fittings(swaps) catch conflict { fail explain(edit tx, position_id, conflict) }
}

data Scrapped is Row { part_id: Int, scrapped_at: Moment }

spec fn are_in_the_past(fittings: [Fitting], found: [Scrapped]) -> Bool {
  every scrapped in found {
    every fitting in fittings {
      if fitting.part_id == scrapped.part_id {
        fitting.period.fitted_at < scrapped.scrapped_at and fitting.period.removed_at is not none
      }
    }
  }
}

// A scrapped part can still be given a fitting that began before it was scrapped and has ended, so
// that totals don't depend on whether a swap was entered in time.
fn check_scrapped(edit tx: Tx, fittings: [Fitting]) {
  claim if succeeds {
    last scrapped_among(part_ids: asked) returned found
      and (every fitting in fittings { asked.has(fitting.part_id) })
      and are_in_the_past(fittings, found)
  }

  claim if fails {
    scrapped_among failed
      or (last scrapped_among returned found and not are_in_the_past(fittings, found))
  }

  for scrapped in scrapped_among(edit tx, fittings.map(fitting => fitting.part_id)) {
    for fitting in fittings {
      if fitting.part_id != scrapped.part_id { continue }
      if fitting.period.removed_at is none or fitting.period.fitted_at >= scrapped.scrapped_at {
        fail part_scrapped(edit tx, scrapped.part_id)
      }
    }
  }
}

fn scrapped_among(edit tx: Tx, part_ids: [Int]) -> List<Scrapped> {
  tx.all<Scrapped>("""
    select part_id, scrapped_at from {access.scrappings()}
    where part_id = any({part_ids}) order by part_id
    """)
}

fn part_scrapped(edit tx: Tx, part_id: Int) -> error.Error {
  refusals.conflict("part_scrapped", `Part {serial} is scrapped, and can't be on a tram.`, [
    ("serial", serial_of(edit tx, part_id)),
  ])
}

// The database's exclusion constraint decides whether the part is free, so that also holds against
// a request that's running at the same time.
fn add(mechanic: Mechanic, edit tx: Tx, position_id: Int, fitting: Fitting) {
  (fitted_at, removed_at) = (fitting.period.fitted_at, fitting.period.removed_at)
  added = tx.execute_one<Int>("""
    insert into {access.fittings_to_rebuild(mechanic)}
      (swap_id, position_id, part_id, fitted_at, removed_at)
    values ({fitting.swap_id}, {position_id}, {fitting.part_id}, {fitted_at}, {removed_at})
    on conflict do nothing returning swap_id
    """)
  if added is none {
    elsewhere = row.required(tx.one<Int>("""
      select position_id from {access.fittings()}
      where part_id = {fitting.part_id}
        and tstzrange(fitted_at, removed_at) && tstzrange({fitted_at}, {removed_at})
      order by fitted_at limit 1
      """))
    fail in_two_places(edit tx, fitting.part_id, elsewhere)
  }

  // A swap that's out of order can take the part off a position where it has no fitting yet.
  removed_from = tx.one<Int>("""
    select position_id from {access.swaps()}
    where off_part_id = {fitting.part_id} and position_id <> {position_id}
      and tstzrange({fitted_at}, {removed_at}, '(]') @> happened_at
    order by happened_at limit 1
    """)
  if removed_from is some(elsewhere) { fail in_two_places(edit tx, fitting.part_id, elsewhere) }
}

data Sighting is Row { part_id: Int, position_id: Int }

// Call this for new swaps, after `rebuild`. It fails with 409 if one of them takes off a part that
// was in another position until then.
pub fn check_removals(edit tx: Tx, swap_ids: [Int]) {
  elsewhere = tx.one<Sighting>("""
    select seen.part_id, seen.position_id
    from {access.swaps()} cross join lateral (
      select fitting.part_id, fitting.position_id from {access.fittings()}
      where fitting.part_id = swap.off_part_id
        and tstzrange(fitting.fitted_at, fitting.removed_at, '(]') @> swap.happened_at
      union all
      select swap.off_part_id, other.position_id from {access.swaps()} other
      where other.off_part_id = swap.off_part_id and other.happened_at = swap.happened_at) seen
    where swap.id = any({swap_ids}) and seen.position_id <> swap.position_id
    order by swap.id, seen.position_id limit 1
    """)
    else return
  fail in_two_places(edit tx, elsewhere.part_id, elsewhere.position_id)
}

// It fails with 409 if the part is on a tram now.
pub fn check_is_off(edit tx: Tx, part_id: Int) {
  position_id = tx.one<Int>(
    "select position_id from {access.fittings()} where part_id = {part_id} and removed_at is null"
  ) else return
  fail refusals.conflict(
    "still_fitted",
    `That part is at {position} on tram {tram}, and has to be taken off first.`,
    place_names(edit tx, position_id),
  )
}

fn in_two_places(edit tx: Tx, part_id: Int, other_position_id: Int) -> error.Error {
  refusals.conflict(
    "part_elsewhere",
    `Part {serial} would be in two places, as it's also at {position} on tram {tram}.`,
    place_names(edit tx, other_position_id) + [("serial", serial_of(edit tx, part_id))],
  )
}

fn explain(edit tx: Tx, position_id: Int, conflict: Conflict) -> error.Error {
  place = place_names(edit tx, position_id)
  match conflict {
    :same_moment(swap) => refusals.conflict(
      "same_moment",
      `There would be two swaps at {position} on tram {tram} at {at}.`,
      place + [("at", "{swap.at}")],
    )
    :other_part(swap, some(part_id)) => refusals.conflict(
      "position_taken",
      `The swap at {at} would have to take off {serial}, which is at {position} on tram {tram}.`,
      place + [("at", "{swap.at}"), ("serial", serial_of(edit tx, part_id))],
    )
    :other_part(swap, none) => refusals.conflict(
      "position_empty",
      `The swap at {at} would have no part to take off at {position} on tram {tram}.`,
      place + [("at", "{swap.at}")],
    )
  }
}

data Place is Row { number: Text, name: Text }

fn place_names(edit tx: Tx, position_id: Int) -> List<(Text, Text)> {
  place = row.required(tx.one<Place>("""
    select tram.number, position.name
    from {access.positions()} join {access.trams()} on tram.id = position.tram_id
    where position.id = {position_id}
    """))
  [("tram", place.number), ("position", place.name)]
}

fn serial_of(edit tx: Tx, part_id: Int) -> Text {
  row.required(tx.one<Text>("select serial from {access.parts()} where id = {part_id}"))
}
