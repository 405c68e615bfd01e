// What one position held and when, worked out from its swaps. That only goes by when each swap
// happened, so it makes no difference when it was entered.
import sql { Row }

// `off` and `on` are parts' ids. A swap that may be open is still waiting for an earlier one that
// it follows, so the records needn't show its `off` in the position yet.
pub data Swap is Row { id: Int, at: Moment, off: Int?, on: Int?, may_be_open: Bool }

// It includes `fitted_at` and not `removed_at`, so a part can come off one tram and go on another
// at the same moment. `removed_at` is none while the part is still there.
pub data Period is Row { fitted_at: Moment, removed_at: Moment? }
  where if removed_at is some(end) { fitted_at < end }

pub data Fitting is Row { swap_id: Int, part_id: Int, period: Period }

pub type Conflict =
  | same_moment(Swap)
  | other_part(swap: Swap, held: Int?)  // The position held something else than what came off.

pub spec fn Period.covers(self, moment: Moment) -> Bool {
  @fitted_at <= moment and (if @removed_at is some(end) { moment < end } else { true })
}

spec fn follows_on(swaps: [Swap], i: Int) -> Bool {
  if i == 0 { return swaps[i].may_be_open or swaps[i].off is none }
  swaps[i - 1].at < swaps[i].at and (swaps[i].may_be_open or swaps[i].off == swaps[i - 1].on)
}

// Whether this is the part that swap `i` put on, from then until the next swap.
spec fn is_fitting_of(fitting: Fitting, swaps: [Swap], i: Int) -> Bool {
  fitting.swap_id == swaps[i].id
    and swaps[i].on == some(fitting.part_id)
    and fitting.period.fitted_at == swaps[i].at
    and fitting.period.removed_at == (if i + 1 < swaps.size { some(swaps[i + 1].at) } else { none })
}

pub spec fn ends_by(fitting: Fitting, moment: Moment) -> Bool {
  fitting.period.removed_at is some(end) and end <= moment
}

pub spec fn are_in_order(fittings: [Fitting]) -> Bool {
  every i in 1..fittings.size { ends_by(fittings[i - 1], fittings[i].period.fitted_at) }
}

// Takes all of a position's swaps, earliest first. Fails with the first Conflict among them.
pub fn fittings(swaps: [Swap]) -> List<Fitting> {
  claim succeeds == every i in 0..swaps.size { follows_on(swaps, i) }

  // There's a fitting for each part that was put on, and no other.
  claim if succeeds {
    every i in 0..swaps.size {
      if swaps[i].on is not none {
        any fitting in result { is_fitting_of(fitting, swaps, i) }
      }
    }
  }

  claim if succeeds {
    every fitting in result {
      any i in 0..swaps.size { is_fitting_of(fitting, swaps, i) }
    }
  }

  // The position never holds two parts at once.
  claim every moment: Moment {
    if succeeds {
      every later in 0..result.size {
        every earlier in 0..later {
          not (result[earlier].period.covers(moment) and result[later].period.covers(moment))
        }
      }
    }
  }

  // They come earliest first. If every swap put a part on, each ends just as the next begins.
  claim if succeeds { are_in_order(result) }
  claim if succeeds and swaps.all(swap => swap.on is not none) {
    result.size == swaps.size and every i in 0..swaps.size { is_fitting_of(result[i], swaps, i) }
  }

  check_swaps(swaps)

  var found = List<Fitting>()
  for i, swap in swaps {
    invariant if i < swaps.size {
      every fitting in found { ends_by(fitting, swaps[i].at) }
    }

    part_id = swap.on else continue
    period = Period { fitted_at: swap.at, removed_at: swaps.get(i + 1)?.at }
    found.push(Fitting { swap_id: swap.id, part_id, period })
  }

  found
}

fn check_swaps(swaps: [Swap]) {
  claim succeeds == every i in 0..swaps.size { follows_on(swaps, i) }

  for i, swap in swaps {
    previous = swaps.get(i - 1)
    if previous is some(earlier) and earlier.at >= swap.at { fail Conflict.same_moment(swap) }

    held = previous?.on
    if swap.off != held and not swap.may_be_open { fail Conflict.other_part(swap, held) }
  }
}
