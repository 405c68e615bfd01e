// A part's mileage, on every tram that it has been on. No total is stored. Each is added up from
// the fittings and the runs as they now stand, so a late entry can't leave one stale.
import json { Json }
import sql { Row }
import server/db { Tx }
import server/http { SignedIn }
import server/verbs { Verbs }
import ./access
import ./fitness { OpenSwap }
import ./mileage { Run }
import ./parts { Part, PastCorrection }
import ./terms { Kind, Km }
import ./timeline { Period }

pub fn add_routes(edit router: http.Router<Text>) { router.query("GET /parts/:serial*", show_part) }

// A time that a part spent in one position. A confirmed one is a fitting, which `swap_id` began.
// Otherwise `swap_id` is the open swap that took the part off, and the period is the longest that
// it can have been there.
pub data Stay is Row {
  swap_id: Int,
  is_confirmed: Bool,
  part_id: Int,
  tram_id: Int,
  tram: Text,
  position: Text,
  period: Period,
}

// An open swap can end one stay and begin another.
fn Stay.key(self) -> (Int, Bool) { (@swap_id, @is_confirmed) }

// A stay, and the distance that its tram ran meanwhile.
pub data Stint is Row { stay: Stay, km: Km }

data CutRun is Row { swap_id: Int, is_confirmed: Bool, run: Run }

fn CutRun.key(self) -> (Int, Bool) { (@swap_id, @is_confirmed) }

// Whether the database answered as it's asked to for this stay, if its tram made these runs.
spec fn are_read_from(runs: [Run], whole: Stint, cuts: [CutRun]) -> Bool {
  whole.km.units
      == runs.filter(run => mileage.is_within(run, whole.stay.period)).sum(run => run.km.units)
    and is_permutation(
      cuts.filter(cut => cut.key() == whole.stay.key()).map(cut => cut.run),
      runs.filter(run => mileage.is_cut(run, whole.stay.period)),
    )
}

// Whether the stints are the stays that were read, each with its share of every run of its
// tram's.
spec fn count_every_run(stints: [Stint], wholes: [Stint], cuts: [CutRun]) -> Bool {
  stints.size == wholes.size and every i in 0..stints.size {
    stints[i] == Stint { ..wholes[i], km: stints[i].km } and every runs: List<Run> {
      if are_read_from(runs, wholes[i], cuts) {
        stints[i].km.units == runs.sum(run => mileage.share(run, stints[i].stay.period))
      }
    }
  }
}

// Returns every stay of these parts, in the order that they ended.
//
// A part may have thousands of runs, so the database adds up those that it was there for in full.
// Only a run that was under way when it went on or came off is read, and split.
pub fn stints(edit tx: Tx, part_ids: [Int]) -> List<Stint> {
  claim if succeeds {
    last whole_runs(part_ids: part_ids) returned wholes
      and last cut_runs(part_ids: part_ids) returned cuts
      and count_every_run(result, wholes, cuts)
  }

  claim if fails { whole_runs failed or cut_runs failed }

  wholes = whole_runs(edit tx, part_ids)
  add_cuts(wholes, cut_runs(edit tx, part_ids))
}

fn add_cuts(wholes: [Stint], cuts: [CutRun]) -> List<Stint> {
  claim count_every_run(result, wholes, cuts)

  by_fitting = cuts.group_by(cut => cut.key())
  found = wholes.map(whole => {
    own = by_fitting.get(whole.stay.key()) else return copy whole
    Stint {
      ..copy whole,
      km: whole.km + own.sum(cut => mileage.earned(cut.run, whole.stay.period)),
    }
  })

  prove every i in 0..wholes.size {
    found[i].km.units == wholes[i].km.units + cut_meters(wholes[i], cuts)
  }

  prove every i in 0..wholes.size {
    every runs: List<Run> {
      if are_read_from(runs, wholes[i], cuts) {
        found[i].km.units == runs.sum(run => mileage.share(run, wholes[i].stay.period))
      }
    }
  } by {
    no_run_is_missed(runs, wholes[i], cuts)
  }

  found
}

spec fn cut_meters(whole: Stint, cuts: [CutRun]) -> Int {
  cuts
    .filter(cut => cut.key() == whole.stay.key())
    .sum(cut => mileage.share(cut.run, whole.stay.period))
}

proof fn no_run_is_missed(runs: [Run], whole: Stint, cuts: [CutRun]) {
  require are_read_from(runs, whole, cuts)
  claim whole.km.units + cut_meters(whole, cuts)
    == runs.sum(run => mileage.share(run, whole.stay.period))

  mileage.whole_and_cut_runs_are_all(runs, whole.stay.period)
  permutation_sum(
    cuts.filter(cut => cut.key() == whole.stay.key()).map(cut => cut.run),
    runs.filter(run => mileage.is_cut(run, whole.stay.period)),
    run => mileage.share(run, whole.stay.period),
  )
}

// Only a swap that's marked as out of order can be open, by the rule swap_follows_on. If it's its
// position's first, the stay begins before the swap, and no later than the tram's first run.
fn stays_of(part_ids: [Int]) -> sql.Rows<Stay> {
  """
    select stay.*, position.tram_id, tram.number as tram, position.name as position
    from (
      select swap_id, true as is_confirmed, part_id, position_id, fitted_at, removed_at
      from {access.fittings()}
      union all
      select swap.id, false, swap.off_part_id, swap.position_id,
        coalesce(previous.happened_at, least(swap.happened_at - interval '1 second',
          (select min(run.started_at) from {access.runs()} where run.tram_id = position.tram_id))),
        swap.happened_at
      from {access.swaps()}
        join {access.positions()} on position.id = swap.position_id
        left join lateral (
          select earlier.happened_at, earlier.on_part_id from {access.swaps()} earlier
          where earlier.position_id = swap.position_id and earlier.happened_at < swap.happened_at
          order by earlier.happened_at desc limit 1) previous on true
      where swap.is_out_of_order and swap.off_part_id is distinct from previous.on_part_id) stay
      join {access.positions()} on position.id = stay.position_id
      join {access.trams()} on tram.id = position.tram_id
    where stay.part_id = any({part_ids})
    """
}

// Each stay's `km` only has the runs that its part was there for in full.
fn whole_runs(edit tx: Tx, part_ids: [Int]) -> List<Stint> {
  tx.all<Stint>("""
    select stay.*,
      (select coalesce(sum(run.km), 0) from {access.runs()}
        where run.tram_id = stay.tram_id
          and run.started_at >= stay.fitted_at
          and run.started_at < coalesce(stay.removed_at, 'infinity')
          and run.ended_at <= coalesce(stay.removed_at, 'infinity')) as km
    from {stays_of(part_ids)} stay
    order by stay.removed_at, stay.swap_id
    """)
}

// A run that's cut by both ends of a stay is only returned once.
fn cut_runs(edit tx: Tx, part_ids: [Int]) -> List<CutRun> {
  tx.all<CutRun>("""
    select distinct stay.swap_id, stay.is_confirmed, cut.started_at, cut.ended_at, cut.km
    from {stays_of(part_ids)} stay
      cross join lateral (values (stay.fitted_at), (stay.removed_at)) edge (moment)
      cross join lateral (
        select run.started_at, run.ended_at, run.km from {access.runs()}
        where run.tram_id = stay.tram_id and run.started_at < edge.moment
        order by run.started_at desc limit 1) cut
    where cut.ended_at > edge.moment
    """)
}

spec fn meters_of(part: Part, stints: [Stint], is_confirmed: Bool) -> Int {
  stints.sum(
    stint => if stint.stay.part_id == part.id.value and stint.stay.is_confirmed == is_confirmed {
      stint.km.units
    } else {
      0
    }
  )
}

// What the part had run before, and what it earned in each of its own fittings.
pub spec fn total_meters(part: Part, stints: [Stint]) -> Int {
  part.prior_km.units + meters_of(part, stints, true)
}

// What it may have earned before each of the open swaps that took it off.
pub spec fn unconfirmed_meters(part: Part, stints: [Stint]) -> Int {
  meters_of(part, stints, false)
}

pub data Wear { total_km: Km, unconfirmed_km: Km, open_swaps: List<OpenSwap> }

// `stints` may have other parts' too.
pub fn wear(part: Part, stints: [Stint]) -> Wear {
  claim result.total_km.units == total_meters(part, stints)
  claim result.unconfirmed_km.units == unconfirmed_meters(part, stints)

  own = stints.filter(stint => stint.stay.part_id == part.id.value)
  unconfirmed = own.filter(stint => not stint.stay.is_confirmed)
  Wear {
    total_km: part.prior_km + own.filter(stint => stint.stay.is_confirmed).sum(stint => stint.km),
    unconfirmed_km: unconfirmed.sum(stint => stint.km),
    open_swaps: unconfirmed.map(stint => OpenSwap {
      id: stint.stay.swap_id,
      tram: stint.stay.tram,
      position: stint.stay.position,
      at: stint.stay.period.removed_at else panic("an unconfirmed stay ends at its swap"),
    }),
  }
}

data StintShown is Json {
  tram: Text,
  position: Text,
  fitted_at: Moment,
  removed_at: Moment?,
  km: Km,
}

data PartShown is Json {
  serial: Text,
  kind: Kind,
  limit_km: Km,
  prior_km: Km,
  total_km: Km,
  unconfirmed_km: Km,
  fittings: List<StintShown>,
  open_swaps: List<OpenSwap>,
  corrections: List<PastCorrection>,
}

fn show_part(_: SignedIn<Text>, edit tx: Tx, serial: http.WithSlashes) -> PartShown {
  // The total is this part's, and it's made up of the fittings that are shown.
  claim if succeeds {
    last parts.find(serial: serial.text) returned part
      and last stints(part_ids: asked) returned history
      and asked == [part.id.value]
      and result.total_km.units == total_meters(part, history)
      and result.unconfirmed_km.units == unconfirmed_meters(part, history)
      and result.fittings.map(shown => shown.km)
        == history.filter(stint => stint.stay.is_confirmed).map(stint => stint.km)
  }

  part = parts.find(edit tx, serial.text)
  history = stints(edit tx, [part.id.value])
  Wear { total_km, unconfirmed_km, open_swaps } = wear(part, history)
  PartShown {
    serial: part.serial,
    kind: part.kind,
    limit_km: part.limit_km,
    prior_km: part.prior_km,
    total_km,
    unconfirmed_km,
    fittings: history.filter(stint => stint.stay.is_confirmed).map(stint => StintShown {
      tram: stint.stay.tram,
      position: stint.stay.position,
      fitted_at: stint.stay.period.fitted_at,
      removed_at: stint.stay.period.removed_at,
      km: stint.km,
    }),
    open_swaps,
    corrections: parts.past_corrections(edit tx, part),
  }
}
