// A part's mileage, on every tram that it has been on. No total is stored. Each is added up from
// the fittings and the runs as they now stand, so a late entry can't leave one stale.
import json { Json }
import sql { Row }
import server/db { Tx }
import server/http { SignedIn }
import server/verbs { Verbs }
import ./access
import ./mileage { Run }
import ./parts { Part, PastCorrection }
import ./terms { Kind, Km }
import ./timeline { Period }

pub fn add_routes(edit router: http.Router<Text>) { router.query("GET /parts/:serial*", show_part) }

// One fitting of a part, and the distance that it has earned there.
pub data Stint is Row {
  swap_id: Int,
  part_id: Int,
  tram: Text,
  position: Text,
  period: Period,
  km: Km,
}

data CutRun is Row { swap_id: Int, run: Run }

// Whether the database answered as it's asked to for this fitting, if its tram made these runs.
spec fn are_read_from(runs: [Run], whole: Stint, cuts: [CutRun]) -> Bool {
  whole.km.units
      == runs.filter(run => mileage.is_within(run, whole.period)).sum(run => run.km.units)
    and is_permutation(
      cuts.filter(cut => cut.swap_id == whole.swap_id).map(cut => cut.run),
      runs.filter(run => mileage.is_cut(run, whole.period)),
    )
}

// Whether the stints are the fittings that were read, each with its share of every run of its
// tram's.
spec fn count_every_run(stints: [Stint], wholes: [Stint], cuts: [CutRun]) -> Bool {
  stints.size == wholes.size and every i in 0..stints.size {
    stints[i] == Stint { ..wholes[i], km: stints[i].km } and every runs: List<Run> {
      if are_read_from(runs, wholes[i], cuts) {
        stints[i].km.units == runs.sum(run => mileage.share(run, stints[i].period))
      }
    }
  }
}

// Returns every fitting of these parts, earliest first.
//
// A part may have thousands of runs, so the database adds up those that it was there for in full.
// Only a run that was under way when it went on or came off is read, and split.
pub fn stints(edit tx: Tx, part_ids: [Int]) -> List<Stint> {
  claim if succeeds {
    last whole_runs(part_ids: part_ids) returned wholes
      and last cut_runs(part_ids: part_ids) returned cuts
      and count_every_run(result, wholes, cuts)
  }

  claim if fails { whole_runs failed or cut_runs failed }

  wholes = whole_runs(edit tx, part_ids)
  add_cuts(wholes, cut_runs(edit tx, part_ids))
}

fn add_cuts(wholes: [Stint], cuts: [CutRun]) -> List<Stint> {
  claim count_every_run(result, wholes, cuts)

  by_fitting = cuts.group_by(cut => cut.swap_id)
  found = wholes.map(whole => {
    own = by_fitting.get(whole.swap_id) else return copy whole
    Stint { ..copy whole, km: whole.km + own.sum(cut => mileage.earned(cut.run, whole.period)) }
  })

  prove every i in 0..wholes.size {
    found[i].km.units == wholes[i].km.units + cut_meters(wholes[i], cuts)
  }

  prove every i in 0..wholes.size {
    every runs: List<Run> {
      if are_read_from(runs, wholes[i], cuts) {
        found[i].km.units == runs.sum(run => mileage.share(run, wholes[i].period))
      }
    }
  } by {
    no_run_is_missed(runs, wholes[i], cuts)
  }

  found
}

spec fn cut_meters(whole: Stint, cuts: [CutRun]) -> Int {
  cuts.filter(cut => cut.swap_id == whole.swap_id).sum(cut => mileage.share(cut.run, whole.period))
}

proof fn no_run_is_missed(runs: [Run], whole: Stint, cuts: [CutRun]) {
  require are_read_from(runs, whole, cuts)
  claim whole.km.units + cut_meters(whole, cuts)
    == runs.sum(run => mileage.share(run, whole.period))

  mileage.whole_and_cut_runs_are_all(runs, whole.period)
  permutation_sum(
    cuts.filter(cut => cut.swap_id == whole.swap_id).map(cut => cut.run),
    runs.filter(run => mileage.is_cut(run, whole.period)),
    run => mileage.share(run, whole.period),
  )
}

// Each fitting's `km` only has the runs that its part was there for in full.
fn whole_runs(edit tx: Tx, part_ids: [Int]) -> List<Stint> {
  tx.all<Stint>("""
    select fitting.swap_id, fitting.part_id, fitting.fitted_at, fitting.removed_at,
      tram.number as tram, position.name as position,
      (select coalesce(sum(run.km), 0) from {access.runs()}
        where run.tram_id = position.tram_id
          and run.started_at >= fitting.fitted_at
          and run.started_at < coalesce(fitting.removed_at, 'infinity')
          and run.ended_at <= coalesce(fitting.removed_at, 'infinity')) as km
    from {access.fittings()}
      join {access.positions()} on position.id = fitting.position_id
      join {access.trams()} on tram.id = position.tram_id
    where fitting.part_id = any({part_ids})
    order by fitting.fitted_at
    """)
}

// A run that's cut by both ends of a fitting is only returned once.
fn cut_runs(edit tx: Tx, part_ids: [Int]) -> List<CutRun> {
  tx.all<CutRun>("""
    select distinct fitting.swap_id, cut.started_at, cut.ended_at, cut.km
    from {access.fittings()}
      join {access.positions()} on position.id = fitting.position_id
      cross join lateral (values (fitting.fitted_at), (fitting.removed_at)) edge (moment)
      cross join lateral (
        select run.started_at, run.ended_at, run.km from {access.runs()}
        where run.tram_id = position.tram_id and run.started_at < edge.moment
        order by run.started_at desc limit 1) cut
    where fitting.part_id = any({part_ids}) and cut.ended_at > edge.moment
    """)
}

// What the part had run before, and what it earned in each of its own fittings.
pub spec fn total_meters(part: Part, stints: [Stint]) -> Int {
  part.prior_km.units
    + stints.sum(stint => if stint.part_id == part.id.value { stint.km.units } else { 0 })
}

// `stints` may have other parts' too.
pub fn total_km(part: Part, stints: [Stint]) -> Km {
  claim result.units == total_meters(part, stints)

  part.prior_km + stints.filter(stint => stint.part_id == part.id.value).sum(stint => stint.km)
}

data StintShown is Json {
  tram: Text,
  position: Text,
  fitted_at: Moment,
  removed_at: Moment?,
  km: Km,
}

data PartShown is Json {
  serial: Text,
  kind: Kind,
  limit_km: Km,
  prior_km: Km,
  total_km: Km,
  fittings: List<StintShown>,
  corrections: List<PastCorrection>,
}

fn show_part(_: SignedIn<Text>, edit tx: Tx, serial: http.WithSlashes) -> PartShown {
  // The total is this part's, and it's made up of the fittings that are shown.
  claim if succeeds {
    last parts.find(serial: serial.text) returned part
      and last stints(part_ids: asked) returned history
      and asked == [part.id.value]
      and result.total_km.units == total_meters(part, history)
      and result.fittings.map(shown => shown.km) == history.map(stint => stint.km)
  }

  part = parts.find(edit tx, serial.text)
  history = stints(edit tx, [part.id.value])
  PartShown {
    serial: part.serial,
    kind: part.kind,
    limit_km: part.limit_km,
    prior_km: part.prior_km,
    total_km: total_km(part, history),
    fittings: history.map(stint => StintShown {
      tram: stint.tram,
      position: stint.position,
      fitted_at: stint.period.fitted_at,
      removed_at: stint.period.removed_at,
      km: stint.km,
    }),
    corrections: parts.past_corrections(edit tx, part),
  }
}
