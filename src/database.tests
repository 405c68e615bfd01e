// Sends the database what a faulty route might, to see that each of its rules refuses that.
import sql
import server/scenarios
import server/test_db
import ./terms { Km }
import ./scenes { Depot, RunSent, SwapSent, day_duty, day_run, february, new_depot, with_server }

with scenarios

// Sends the statements as one transaction. Returns the name of the rule that refused it, if any.
fn broken_by(statements: [sql.Statement]) -> Text? {
  with db.Pool = db.new_pool(), db.Db = test_db.of_scene() {
    db.transaction(tx => {
      for statement in statements { tx.execute(statement) }
    }) catch e {
      return "{e}".trim_prefix("it broke the rule ")
    }
  }

  none
}

// ## Fittings follow the swaps

// Position 1 has part 1 from swap 1, on the 1st, and then part 2 from swap 2, on the 5th.
fn depot_with_two_swaps() -> Depot {
  depot = new_depot()
  _ = depot.swapped(SwapSent { on: "A", at: february(1) })
  _ = depot.swapped(SwapSent { off: "A", on: "B", at: february(5) })
  depot
}

fn add_swap(
  position_id: Int,
  day: Int,
  off: Int?,
  on: Int?,
  is_out_of_order: Bool = false,
) -> sql.Statement {
  """
    insert into swap
      (position_id, happened_at, off_part_id, on_part_id, is_out_of_order, recorded_by, recorded_at)
    values ({position_id}, {february(day)}, {off}, {on}, {is_out_of_order}, 2, now())
    """
}

fn void_swap(id: Int) -> sql.Statement {
  "update swap set voided_by = 2, voided_at = now(), void_reason = 'a slip' where id = {id}"
}

fn end_fitting(swap_id: Int, at: Moment?) -> sql.Statement {
  "update fitting set removed_at = {at} where swap_id = {swap_id}"
}

test "a swap can't be added or voided without its fittings" {
  with_server(() => {
    _ = depot_with_two_swaps()
    expect broken_by([add_swap(2, 9, none, 3)]) == "swap_has_its_fitting"
    expect broken_by([add_swap(1, 9, 2, none)]) == "fitting_has_its_swap"
    expect broken_by([void_swap(2)]) == "fitting_has_its_swap"

    // The part that the void swap took off has to go back on.
    unfit: sql.Statement = "delete from fitting where swap_id = 2"
    expect broken_by([void_swap(2), unfit]) == "fitting_has_its_swap"
    expect broken_by([void_swap(2), unfit, end_fitting(1, none)]) is none

    expect broken_by([void_swap(1)]) == "fitting_has_its_swap"
    expect broken_by([add_swap(1, 9, 1, none), end_fitting(1, february(9))]) is none
  })
}

test "a fitting can't be changed without its swaps" {
  with_server(() => {
    _ = depot_with_two_swaps()
    expect broken_by(["delete from fitting where swap_id = 1"]) == "swap_has_its_fitting"
    changes: List<sql.Statement> = [
      "update fitting set part_id = 3 where swap_id = 2",
      "update fitting set position_id = 2 where swap_id = 2",
      "update fitting set fitted_at = {february(6)} where swap_id = 2",
      end_fitting(1, february(4)),
      end_fitting(2, february(9)),
    ]
    for change in changes { expect broken_by([change]) == "fitting_has_its_swap" }
  })
}

// Each of these leaves the fittings as the swaps have them, but a rebuild would refuse it.
test "a position's swaps can't contradict each other" {
  with_server(() => {
    _ = depot_with_two_swaps()
    expect broken_by([add_swap(1, 5, 1, none)]) == "swap_follows_on"
    expect broken_by([add_swap(2, 9, 3, none)]) == "swap_follows_on"
    expect broken_by([add_swap(1, 9, 3, none), end_fitting(2, february(9))]) == "swap_follows_on"

    // Here it's the next swap that no longer follows on.
    expect broken_by([add_swap(1, 3, 1, none), end_fitting(1, february(3))]) == "swap_follows_on"
  })
}

// ## A part that comes off was in no other position

fn add_removal(position_id: Int, day: Int, part_id: Int) -> sql.Statement {
  add_swap(position_id, day, part_id, none, is_out_of_order: true)
}

test "a part can't come off one position while it's in another, or comes off another" {
  with_server(() => {
    _ = depot_with_two_swaps()
    rule = "removal_in_one_position"
    for day in [2, 5] { expect broken_by([add_removal(2, day, 1)]) == rule }
    expect broken_by([add_removal(2, 9, 2)]) == rule
    for day in [1, 6] { expect broken_by([add_removal(2, day, 1)]) is none }
    expect broken_by([add_removal(3, 6, 1)]) == rule
  })
}

test "a fitting can't be added or lengthened past its part's removal from another position" {
  with_server(() => {
    _ = depot_with_two_swaps()
    expect broken_by([add_removal(2, 6, 1)]) is none
    expect broken_by([void_swap(2), "delete from fitting where swap_id = 2", end_fitting(1, none)])
      == "changed_fitting_spans_no_removal"

    fit: sql.Statement = """
      insert into fitting (swap_id, position_id, part_id, fitted_at)
      select id, position_id, on_part_id, happened_at from swap where position_id = 3
      """
    expect broken_by([add_swap(3, 5, none, 1), fit]) == "new_fitting_spans_no_removal"
    expect broken_by([add_swap(3, 6, none, 1), fit]) is none
  })
}

// ## Nothing is erased

test "no swap, run, part, correction or position can be deleted" {
  with_server(() => {
    depot = new_depot()
    _ = depot.correct_swaps([depot.swapped(SwapSent { on: "A" })], [])
    _ = depot.correct_run(depot.logged(day_run(1, 100)), none)
    _ = depot.supervisor.post("/parts/B/correction", `{"reason":"a slip","limit_km":2000}`)

    expect broken_by(["delete from swap"]) == "swap_is_kept"
    expect broken_by(["delete from run"]) == "run_is_kept"
    expect broken_by(["delete from part where serial = 'C'"]) == "part_is_kept"
    expect broken_by(["delete from part_correction"]) == "correction_is_kept"
    expect broken_by(["update part_correction set reason = 'another'"]) == "correction_is_final"
    expect broken_by(["delete from position where id = 2"]) == "position_is_kept"
  })
}

test "the only change to a swap is to void it, once" {
  with_server(() => {
    // This takes off a part that isn't on record, so no fitting depends on it.
    _ = new_depot().swapped(SwapSent { off: "A", at: february(1), is_out_of_order: true })
    changes: List<sql.Fragment<SwapChange>> = [
      "id = 9",
      "position_id = 2",
      "happened_at = now()",
      "off_part_id = 2",
      "on_part_id = 2",
      "is_out_of_order = false",
      "recorded_by = 1",
      "recorded_at = {february(2)}",
    ]
    for change in changes {
      expect broken_by([
        "update swap set {change}, voided_by = 2, voided_at = now(), void_reason = 'a slip'",
      ]) == "swap_is_only_voided"
    }

    expect broken_by(["update swap set off_part_id = 2"]) == "swap_is_only_voided"
    expect broken_by([void_swap(1)]) is none
    expect broken_by(["update swap set void_reason = 'another'"]) == "swap_is_only_voided"
    expect broken_by(["update swap set voided_by = null, voided_at = null, void_reason = null"])
      == "swap_is_only_voided"
  })
}

type SwapChange {}
type RunChange {}

test "the only change to a run is to void it, once" {
  with_server(() => {
    _ = new_depot().logged(day_run(1, 100))
    voiding: sql.Fragment<RunChange> = "voided_by = 3, voided_at = now(), void_reason = 'a slip'"
    changes: List<sql.Fragment<RunChange>> = [
      "id = 9",
      "tram_id = 2",
      "started_at = {february(1, 7)}",
      "ended_at = {february(1, 21)}",
      "km = 1",
      "recorded_by = 1",
      "recorded_at = {february(2)}",
    ]
    for change in changes {
      expect broken_by(["update run set {change}, {voiding}"]) == "run_is_only_voided"
    }

    expect broken_by(["update run set km = 1"]) == "run_is_only_voided"
    expect broken_by(["update run set {voiding}"]) is none
    expect broken_by(["update run set void_reason = 'another'"]) == "run_is_only_voided"
    expect broken_by(["update run set voided_by = null, voided_at = null, void_reason = null"])
      == "run_is_only_voided"
  })
}

fn set_limit(km: Km) -> sql.Statement { "update part set limit_km = {km} where id = 1" }

fn add_correction(old_limit_km: Km, part_id: Int = 1) -> sql.Statement {
  """
    insert into part_correction
      (part_id, old_kind, old_limit_km, old_prior_km, reason, corrected_by, corrected_at)
    values ({part_id}, 'motor', {old_limit_km}, 0, 'a slip', 4, now())
    """
}

test "a part only changes along with a correction that holds what it was" {
  with_server(() => {
    _ = new_depot()
    rule = "part_change_has_correction"
    expect broken_by([set_limit(2_000)]) == rule
    expect broken_by([set_limit(2_000), add_correction(1_500)]) == rule
    expect broken_by([set_limit(2_000), add_correction(1_000, part_id: 2)]) == rule
    expect broken_by([
      "update part set serial = 'Z', limit_km = 2000 where id = 1",
      add_correction(1_000),
    ]) == rule

    // A correction can't be put by for later, or used again once the part is back as it was.
    expect broken_by([add_correction(1_000)]) == "correction_changes_part"
    expect broken_by([add_correction(1_000), set_limit(2_000)]) is none
    expect broken_by([add_correction(2_000), set_limit(1_000)]) is none
    expect broken_by([set_limit(2_000)]) == rule
  })
}

test "a correction has to hold the part's old kind and prior distance too" {
  with_server(() => {
    depot = new_depot()
    _ = depot.supervisor.post("/parts/A/correction", `{"reason":"a slip","kind":"brake"}`)
    _ = depot.supervisor.post("/parts/B/correction", `{"reason":"a slip","prior_km":5}`)
    expect broken_by(["update part set kind = 'wheel' where id = 1"])
      == "part_change_has_correction"
    expect broken_by(["update part set prior_km = 9 where id = 2"]) == "part_change_has_correction"
  })
}

// ## Duties

// Releases 1 and 2 are T1's, for the 2nd and the 3rd, and release 3 is T2's, for the 2nd. Release 4
// has no duty. Run 1 is T1's, on the 2nd, and settles nothing.
fn depot_with_duties() -> Depot {
  depot = new_depot()
  _ = depot.swapped(SwapSent { on: "A", at: february(1) })
  _ = depot.swapped(SwapSent { tram: "T2", on: "B", at: february(1) })
  for (day, tram) in [(2, "T1"), (3, "T1"), (2, "T2")] {
    _ = depot.released_for(day_duty(day, 10), tram)
  }

  _ = (depot.release(), depot.logged(day_run(2, 10)))
  depot
}

fn add_settlement(release_id: Int) -> sql.Statement {
  "insert into settlement (run_id, release_id, tram_id) values (1, {release_id}, 1)"
}

fn drop_outstanding(release_id: Int) -> sql.Statement {
  "delete from outstanding where release_id = {release_id}"
}

type ReleaseChange {}

fn cancelling() -> sql.Fragment<ReleaseChange> {
  "cancelled_by = 4, cancelled_at = now(), cancel_reason = 'snow'"
}

test "a settlement has to match its run, and can't be changed or deleted" {
  with_server(() => {
    depot = depot_with_duties()
    rule = "settlement_has_its_duty"
    for id in [2, 3, 4] {
      expect broken_by([add_settlement(id), drop_outstanding(id)]) == rule
    }

    expect broken_by([add_settlement(1), drop_outstanding(1)]) is none
    expect broken_by(["update release set {cancelling()} where id = 1"]) == rule

    _ = depot.correct_run(depot.logged(day_run(3, 10).settling([2])), none)
    expect broken_by(["delete from settlement"]) == "settlement_is_kept"
    expect broken_by(["update settlement set id = id + 99"]) == "settlement_is_final"
  })
}

test "the outstanding duties are just those that aren't settled or cancelled" {
  with_server(() => {
    _ = depot_with_duties().logged(day_run(3, 10).settling([2]))
    changes: List<sql.Statement> = [
      drop_outstanding(1),
      add_settlement(1),
      "update release set {cancelling()} where id = 1",
      add_outstanding(2, 1),
      "update run set voided_by = 3, voided_at = now(), void_reason = 'a slip' where id = 2",
      add_duty(february(9, 21), february(9, 23)),
    ]
    for change in changes { expect broken_by([change]) == "outstanding_follows_duty" }

    copies: List<sql.Statement> = [
      add_outstanding(2, 2),
      add_outstanding(4, 2),
      "update outstanding set starts_at = {february(2, 7)}",
      "update outstanding set ends_at = {february(2, 21)}",
      "update outstanding set km = 1",
    ]
    for change in copies { expect broken_by([change]) == "outstanding_copies_duty" }
  })
}

fn add_outstanding(release_id: Int, tram_id: Int) -> sql.Statement {
  "insert into outstanding values ({release_id}, {tram_id}, {february(3, 6)}, {february(3, 22)}, 10)"
}

fn add_duty(starts_at: Moment, ends_at: Moment) -> sql.Statement {
  """
    insert into release (tram_id, released_by, released_at, starts_at, ends_at, km)
    values (1, 4, now(), {starts_at}, {ends_at}, 10)
    """
}

// Saves a duty for T1, as a route that made no checks would.
fn grant(starts_at: Moment, ends_at: Moment) -> List<sql.Statement> {
  [
    add_duty(starts_at, ends_at),
    """
      insert into outstanding
      select id, tram_id, starts_at, ends_at, km from release order by id desc limit 1
      """,
  ]
}

test "a new duty can't have hours that another of its tram's holds" {
  with_server(() => {
    depot = depot_with_duties()
    rule = "new_duty_has_free_hours"
    expect broken_by(grant(february(2, 21), february(2, 23))) == rule
    expect broken_by(grant(february(2, 5), february(2, 7))) == rule
    expect broken_by(grant(february(2, 5), february(2, 6))) is none

    _ = depot.cancel(1)
    expect broken_by(grant(february(2, 21), february(2, 23))) is none

    run = day_run(3, 10).settling([2])
    _ = depot.logged(RunSent { ..copy run, ended_at: february(3, 8) })
    last = depot.logged(RunSent { ..run, started_at: february(3, 9), ended_at: february(3, 12) })
    expect broken_by(grant(february(3, 11), february(3, 13))) == rule
    expect broken_by(grant(february(3, 12), february(3, 13))) is none
    _ = depot.correct_run(last, none)
    expect broken_by(grant(february(3, 8), february(3, 12))) is none

    expect broken_by(grant(february(5), february(6, 1))) is none
    expect broken_by(grant(february(6, 1) - 1us, february(6, 2))) == rule
  })
}

test "the only change to a release is to cancel it, once" {
  with_server(() => {
    _ = depot_with_duties()
    rule = "release_is_only_cancelled"
    changes: List<sql.Fragment<ReleaseChange>> = [
      "id = 9",
      "tram_id = 2",
      "released_by = 1",
      "released_at = {february(2)}",
      "empty_positions = null",
      "starts_at = {february(2, 7)}",
      "ends_at = {february(2, 21)}",
      "km = 1",
    ]
    for change in changes {
      expect broken_by([
        drop_outstanding(1),
        "update release set {change}, {cancelling()} where id = 1",
      ]) == rule
    }

    expect broken_by([
      "update release set km = 1 where id = 1",
      "update outstanding set km = 1 where release_id = 1",
    ]) == rule
    expect broken_by([drop_outstanding(1), "update release set {cancelling()} where id = 1"])
      is none
    expect broken_by(["update release set cancel_reason = 'another' where id = 1"]) == rule
    expect broken_by(["delete from release where id = 1"]) == "release_is_kept"
  })
}

// ## Scrapping

test "a scrapping can't be changed or deleted" {
  with_server(() => {
    _ = new_depot().scrap("A")
    expect broken_by(["update scrapping set scrap_reason = 'another'"]) == "scrapping_is_final"
    expect broken_by(["delete from scrapping"]) == "scrapping_is_kept"
  })
}

fn add_scrapping(part_id: Int, day: Int) -> sql.Statement {
  "insert into scrapping values ({part_id}, 4, {february(day)}, 'Cracked')"
}

test "a scrapped part is on no tram, and has no fitting that began once it was scrapped" {
  with_server(() => {
    _ = depot_with_two_swaps()
    rule = "scrapped_part_stays_off"
    expect broken_by([add_scrapping(2, 9)]) == rule
    expect broken_by([add_scrapping(1, 1)]) == rule
    expect broken_by([add_scrapping(1, 9)]) is none

    expect broken_by([void_swap(2), "delete from fitting where swap_id = 2", end_fitting(1, none)])
      == rule
    fit: sql.Statement = """
      insert into fitting (swap_id, position_id, part_id, fitted_at)
      select id, position_id, on_part_id, happened_at from swap where position_id = 3
      """
    expect broken_by([add_swap(3, 6, none, 1), fit]) == rule
  })
}
