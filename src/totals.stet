// A part's mileage, on every tram that it has been on. No total is stored. Each is added up from
// the fittings and the runs as they now stand, so a late entry can't leave one stale.
import json { Json }
import sql { Row }
import server/db { Tx }
import server/http
import server/verbs { Verbs }
import ./access { AnyRole }
import ./duties { Booking }
import ./fitness { OpenSwap }
import ./mileage { Run, RunKm }
import ./parts { Part, PastCorrection }
import ./pending { Plan }
import ./readings { Reading, Readings }
import ./terms { Kind, Km }
import ./timeline { Period }

pub fn add_routes(edit router: http.Router<Text>) { router.query("GET /parts/:serial*", show_part) }

// A time that a part spent in one position. A confirmed one is a fitting, which `swap_id` began.
// Otherwise `swap_id` is the open swap that took the part off, and the period is the longest that
// it can have been there.
pub data Stay is Row {
  swap_id: Int,
  is_confirmed: Bool,
  part_id: Int,
  tram_id: Int,
  tram: Text,
  position: Text,
  period: Period,
}

// A stay, the distance that its tram ran meanwhile, and its share of that tram's outstanding
// duties.
pub data Stint { stay: Stay, km: Km, pending_km: Km }

// Whether the stints are the stays that were read, each with its share of every run of its tram's.
spec fn count_every_run(stints: [Stint], stays: [Stay], taken: Readings) -> Bool {
  stints.size == stays.size and every i in 0..stints.size {
    stints[i].stay == stays[i] and every runs: List<Run> {
      if readings.are_read_from(runs, taken, stays[i].tram_id, stays[i].period) {
        stints[i].km.units == runs.sum(run => mileage.share(run, stays[i].period))
      }
    }
  }
}

spec fn count_every_plan(stints: [Stint], plans: [Plan]) -> Bool {
  every stint in stints {
    stint.pending_km.units == pending.meters(plans, stint.stay.tram_id, stint.stay.period)
  }
}

// Returns every stay of these parts, in the order that they ended. Ask for many parts at once,
// since those that have been on the same tram share the work. `proposed` counts as outstanding.
pub fn stints(edit tx: Tx, part_ids: [Int], proposed: Booking?) -> List<Stint> {
  claim if succeeds {
    last read_stays(part_ids: part_ids) returned stays
      and last take_readings(part_ids: part_ids) returned taken
      and count_every_run(result, stays, taken)
  }

  claim if succeeds {
    last duties.plans(tram_ids: asked, proposed: proposed) returned plans
      and (every stint in result { asked.has(stint.stay.tram_id) })
      and count_every_plan(result, plans)
  }

  claim if fails {
    read_stays failed or take_readings failed or duties.plans failed
  }

  stays = read_stays(edit tx, part_ids)
  taken = take_readings(edit tx, part_ids)
  tram_ids = Set.of(stays.map(stay => stay.tram_id)).keys()
  measure(stays, taken, duties.plans(edit tx, tram_ids, proposed))
}

fn measure(stays: [Stay], taken: Readings, plans: [Plan]) -> List<Stint> {
  claim count_every_run(result, stays, taken)
  claim count_every_plan(result, plans)

  by_tram = plans.group_by(plan => plan.tram_id)
  stays.map(stay => Stint {
    stay,
    km: readings.km_during(taken, stay.tram_id, stay.period),
    pending_km: pending.km_during(by_tram.get(stay.tram_id) else [], stay.period),
  })
}

// The earliest time that Postgres can hold.
const before_any_record = Moment.from_seconds(-210_866_803_200)

// Only a swap that's marked as out of order can be open, by the rule swap_follows_on. If it's its
// position's first, the stay covers all of the tram's earlier runs and duties.
fn stays_of(part_ids: [Int]) -> sql.Rows<Stay> {
  """
    select stay.*, position.tram_id, tram.number as tram, position.name as position
    from (
      select swap_id, true as is_confirmed, part_id, position_id, fitted_at, removed_at
      from {access.fittings()}
      union all
      select swap.id, false, swap.off_part_id, swap.position_id,
        coalesce(previous.happened_at, {before_any_record}), swap.happened_at
      from {access.swaps()}
        left join lateral (
          select earlier.happened_at, earlier.on_part_id from {access.swaps()} earlier
          where earlier.position_id = swap.position_id and earlier.happened_at < swap.happened_at
          order by earlier.happened_at desc limit 1) previous on true
      where swap.is_out_of_order and swap.off_part_id is distinct from previous.on_part_id) stay
      join {access.positions()} on position.id = stay.position_id
      join {access.trams()} on tram.id = position.tram_id
    where stay.part_id = any({part_ids})
    """
}

fn read_stays(edit tx: Tx, part_ids: [Int]) -> List<Stay> {
  tx.all<Stay>("select * from {stays_of(part_ids)} stay order by removed_at, swap_id")
}

// The last three are those of the run that was under way, if there was one.
data ReadingRow is Row {
  tram_id: Int,
  at: Moment,
  later_km: Km,
  started_at: Moment?,
  ended_at: Moment?,
  km: RunKm?,
}

fn ReadingRow.under_way(self) -> Run? {
  Run { started_at: try @started_at, ended_at: try @ended_at, km: try @km }
}

// The ends of these parts' stays divide each tram's time into legs. A leg's runs are only added up
// if one of the parts was there, so that a few parts don't cost what the whole fleet does.
fn take_readings(edit tx: Tx, part_ids: [Int]) -> Readings {
  found = tx.all<ReadingRow>("""
    select leg.tram_id, leg.at, latest.started_at, latest.ended_at, latest.km,
      coalesce(sum(started.km) over (partition by leg.tram_id order by leg.at desc), 0) as later_km
    from (
      select stay.tram_id, edge.at, lead(edge.at, 1, 'infinity') over by_time as until,
        sum(sum(edge.change)) over by_time as parts_there
      from {stays_of(part_ids)} stay
        cross join lateral (values (stay.fitted_at, 1), (stay.removed_at, -1)) edge (at, change)
      where edge.at is not null
      group by stay.tram_id, edge.at
      window by_time as (partition by stay.tram_id order by edge.at)) leg
      cross join lateral (
        select sum(run.km) as km from {access.runs()}
        where leg.parts_there > 0 and run.tram_id = leg.tram_id
          and run.started_at >= leg.at and run.started_at < leg.until) started
      left join lateral (
        select run.started_at, run.ended_at, run.km from {access.runs()}
        where run.tram_id = leg.tram_id and run.started_at < leg.at
        order by run.started_at desc limit 1) latest on latest.ended_at > leg.at
    """)
  Map.of(found, row => {
    reading = Reading { later_km: row.later_km, under_way: row.under_way() }
    ((row.tram_id, row.at), reading)
  })
}

spec fn meters_of(part: Part, stints: [Stint], is_confirmed: Bool) -> Int {
  stints.sum(
    stint => if stint.stay.part_id == part.id.value and stint.stay.is_confirmed == is_confirmed {
      stint.km.units
    } else {
      0
    }
  )
}

// What the part had run before, and what it earned in each of its own fittings.
pub spec fn total_meters(part: Part, stints: [Stint]) -> Int {
  part.prior_km.units + meters_of(part, stints, true)
}

// What it may have earned before each of the open swaps that took it off.
pub spec fn unconfirmed_meters(part: Part, stints: [Stint]) -> Int {
  meters_of(part, stints, false)
}

// Its share of the outstanding duties, in both kinds of stay.
pub spec fn pending_meters(part: Part, stints: [Stint]) -> Int {
  stints.sum(stint => if stint.stay.part_id == part.id.value { stint.pending_km.units } else { 0 })
}

pub proof fn only_its_own_stints_count(part: Part, stints: [Stint]) {
  spec own = stints.filter(stint => stint.stay.part_id == part.id.value)
  claim total_meters(part, own) == total_meters(part, stints)
  claim unconfirmed_meters(part, own) == unconfirmed_meters(part, stints)
  claim pending_meters(part, own) == pending_meters(part, stints)
}

pub data Wear { total_km: Km, unconfirmed_km: Km, pending_km: Km, open_swaps: List<OpenSwap> }

// `stints` may have other parts' too.
pub fn wear(part: Part, stints: [Stint]) -> Wear {
  claim result.total_km.units == total_meters(part, stints)
  claim result.unconfirmed_km.units == unconfirmed_meters(part, stints)
  claim result.pending_km.units == pending_meters(part, stints)

  own = stints.filter(stint => stint.stay.part_id == part.id.value)
  unconfirmed = own.filter(stint => not stint.stay.is_confirmed)
  Wear {
    total_km: part.prior_km + own.filter(stint => stint.stay.is_confirmed).sum(stint => stint.km),
    unconfirmed_km: unconfirmed.sum(stint => stint.km),
    pending_km: own.sum(stint => stint.pending_km),
    open_swaps: unconfirmed.map(stint => OpenSwap {
      id: stint.stay.swap_id,
      tram: stint.stay.tram,
      position: stint.stay.position,
      at: stint.stay.period.removed_at else panic("an unconfirmed stay ends at its swap"),
    }),
  }
}

data StintShown is Json {
  tram: Text,
  position: Text,
  fitted_at: Moment,
  removed_at: Moment?,
  km: Km,
}

data PartShown is Json {
  serial: Text,
  kind: Kind,
  limit_km: Km,
  prior_km: Km,
  scrapped_by: Int?,
  scrapped_at: Moment?,
  scrap_reason: Text?,
  total_km: Km,
  unconfirmed_km: Km,
  pending_km: Km,
  fittings: List<StintShown>,
  open_swaps: List<OpenSwap>,
  corrections: List<PastCorrection>,
}

fn show_part(_: AnyRole, edit tx: Tx, serial: http.WithSlashes) -> PartShown {
  // The total is this part's, and it's made up of the fittings that are shown.
  claim if succeeds {
    last parts.find(serial: serial.text) returned part
      and last stints(part_ids: asked, proposed: none) returned history
      and asked == [part.id.value]
      and result.total_km.units == total_meters(part, history)
      and result.unconfirmed_km.units == unconfirmed_meters(part, history)
      and result.pending_km.units == pending_meters(part, history)
      and result.fittings.map(shown => shown.km)
        == history.filter(stint => stint.stay.is_confirmed).map(stint => stint.km)
  }

  part = parts.find(edit tx, serial.text)
  entry = parts.entry_of(edit tx, part)
  history = stints(edit tx, [part.id.value], none)
  Wear { total_km, unconfirmed_km, pending_km, open_swaps } = wear(part, history)
  PartShown {
    serial: part.serial,
    kind: part.kind,
    limit_km: part.limit_km,
    prior_km: part.prior_km,
    scrapped_by: entry.scrapped_by,
    scrapped_at: entry.scrapped_at,
    scrap_reason: entry.scrap_reason,
    total_km,
    unconfirmed_km,
    pending_km,
    fittings: history.filter(stint => stint.stay.is_confirmed).map(stint => StintShown {
      tram: stint.stay.tram,
      position: stint.stay.position,
      fitted_at: stint.stay.period.fitted_at,
      removed_at: stint.stay.period.removed_at,
      km: stint.km,
    }),
    open_swaps,
    corrections: parts.past_corrections(edit tx, part),
  }
}
