// Sends the database what a faulty route might, to see that each of its rules refuses that.
import sql
import server/scenarios
import server/test_db
import ./scenes { Depot, SwapSent, february, new_depot, with_server }

with scenarios

// Sends the statements as one transaction. Returns the name of the rule that refused it, if any.
fn broken_by(statements: [sql.Statement]) -> Text? {
  with db.Pool = db.new_pool(), db.Db = test_db.of_scene() {
    db.transaction(tx => {
      for statement in statements { tx.execute(statement) }
    }) catch e {
      return "{e}".trim_prefix("it broke the rule ")
    }
  }

  none
}

// Position 1 has part 1 from swap 1, on the 1st, and then part 2 from swap 2, on the 5th.
fn depot_with_two_swaps() -> Depot {
  depot = new_depot()
  _ = depot.swapped(SwapSent { on: "A", at: february(1) })
  _ = depot.swapped(SwapSent { off: "A", on: "B", at: february(5) })
  depot
}

fn add_swap(position_id: Int, day: Int, off: Int?, on: Int?) -> sql.Statement {
  """
    insert into swap
      (position_id, happened_at, off_part_id, on_part_id, is_out_of_order, recorded_by, recorded_at)
    values ({position_id}, {february(day)}, {off}, {on}, false, 2, now())
    """
}

fn void_swap(id: Int) -> sql.Statement {
  "update swap set voided_by = 2, voided_at = now(), void_reason = 'a slip' where id = {id}"
}

fn end_fitting(swap_id: Int, at: Moment?) -> sql.Statement {
  "update fitting set removed_at = {at} where swap_id = {swap_id}"
}

test "a swap can't be added or voided without its fittings" {
  with_server(() => {
    _ = depot_with_two_swaps()
    expect broken_by([add_swap(2, 9, none, 3)]) == "swap_has_its_fitting"
    expect broken_by([add_swap(1, 9, 2, none)]) == "fitting_has_its_swap"
    expect broken_by([void_swap(2)]) == "fitting_has_its_swap"

    // The part that the void swap took off has to go back on.
    unfit: sql.Statement = "delete from fitting where swap_id = 2"
    expect broken_by([void_swap(2), unfit]) == "fitting_has_its_swap"
    expect broken_by([void_swap(2), unfit, end_fitting(1, none)]) is none

    expect broken_by([void_swap(1)]) == "fitting_has_its_swap"
    expect broken_by([add_swap(1, 9, 1, none), end_fitting(1, february(9))]) is none
  })
}

test "a fitting can't be changed without its swaps" {
  with_server(() => {
    _ = depot_with_two_swaps()
    expect broken_by(["delete from fitting where swap_id = 1"]) == "swap_has_its_fitting"
    changes: List<sql.Statement> = [
      "update fitting set part_id = 3 where swap_id = 2",
      "update fitting set position_id = 2 where swap_id = 2",
      "update fitting set fitted_at = {february(6)} where swap_id = 2",
      end_fitting(1, february(4)),
      end_fitting(2, february(9)),
    ]
    for change in changes { expect broken_by([change]) == "fitting_has_its_swap" }
  })
}

// Each of these leaves the fittings as the swaps have them, but a rebuild would refuse it.
test "a position's swaps can't contradict each other" {
  with_server(() => {
    _ = depot_with_two_swaps()
    expect broken_by([add_swap(1, 5, 1, none)]) == "swap_follows_on"
    expect broken_by([add_swap(2, 9, 3, none)]) == "swap_follows_on"
    expect broken_by([add_swap(1, 9, 3, none), end_fitting(2, february(9))]) == "swap_follows_on"

    // Here it's the next swap that no longer follows on.
    expect broken_by([add_swap(1, 3, 1, none), end_fitting(1, february(3))]) == "swap_follows_on"
  })
}
