// Whether a tram may carry passengers, given what's on it.
import json { Json }
import ./terms { Kind, Km }

// A swap that takes a part off a position where the records didn't have it.
pub data OpenSwap is Json { id: Int, tram: Text, position: Text, at: Moment }

// `unconfirmed_km` is the most that the part may have run before its open swaps, on top of its
// total. `pending_km` is its share of the duties that are still to be logged.
pub data FittedPart {
  serial: Text,
  limit_km: Km,
  total_km: Km,
  unconfirmed_km: Km,
  pending_km: Km,
  open_swaps: List<OpenSwap> = [],
} where unconfirmed_km >= 0 and pending_km >= 0

pub FittedPart is Json { skip open_swaps }

// A position, and the part that's in it now.
pub data Mount is Json { position: Text, kind: Kind, is_required: Bool, part: FittedPart? }

// `remaining_km` only goes by the total, and is negative if the part is past its limit.
pub data WornPart is Json {
  position: Text,
  serial: Text,
  limit_km: Km,
  total_km: Km,
  unconfirmed_km: Km,
  pending_km: Km,
  remaining_km: Km,
  open_swaps: List<OpenSwap>? = none,  // Only the parts in `Obstacles.unconfirmed` show these.
}

// What the part has left if it really ran all of its unconfirmed distance, and runs its duties.
pub fn WornPart.assured_km(self) -> Km { @remaining_km - @unconfirmed_km - @pending_km }

pub data Obstacles is Json {
  expired: List<WornPart>,
  unconfirmed: List<WornPart>,
  insufficient: List<WornPart>,
  empty_positions: List<Text>,
}

pub fn Obstacles.is_empty(self) -> Bool {
  @expired.is_empty()
    and @unconfirmed.is_empty()
    and @insufficient.is_empty()
    and @empty_positions.is_empty()
}

// Every part has life left even at the worst, and no position that needs a part is without one.
pub spec fn is_fit(mounts: [Mount]) -> Bool {
  every mount in mounts {
    if mount.part is some(part) {
      part.total_km + part.unconfirmed_km + part.pending_km < part.limit_km
    } else {
      not mount.is_required
    }
  }
}

pub spec fn describes(worn: WornPart, mount: Mount) -> Bool {
  mount.part is some(part)
    and worn.position == mount.position
    and worn.serial == part.serial
    and worn.limit_km == part.limit_km
    and worn.total_km == part.total_km
    and worn.unconfirmed_km == part.unconfirmed_km
    and worn.pending_km == part.pending_km
    and worn.remaining_km == part.limit_km - part.total_km
}

fn FittedPart.worn_at(self, position: Str) -> WornPart {
  WornPart {
    position,
    serial: @serial,
    limit_km: @limit_km,
    total_km: @total_km,
    unconfirmed_km: @unconfirmed_km,
    pending_km: @pending_km,
    remaining_km: @limit_km - @total_km,
  }
}

// Returns the parts that may have no more than `within_km` left, including any that are past their
// limit.
pub fn worn_parts(mounts: [Mount], within_km: Km) -> List<WornPart> {
  claim every mount in mounts {
    if mount.part is some(part)
        and part.total_km + part.unconfirmed_km + part.pending_km + within_km >= part.limit_km {
      any worn in result { describes(worn, mount) }
    }
  }

  claim every worn in result {
    worn.remaining_km - worn.unconfirmed_km - worn.pending_km <= within_km
      and any mount in mounts { describes(worn, mount) }
  }

  var found = List<WornPart>()
  for mount in mounts {
    part = mount.part else continue
    worn = part.worn_at(mount.position)
    if worn.assured_km() <= within_km { found.push(worn) }
  }

  found
}

// Each part that has used up its life is named as expired, and no other. Each other part that may
// have is named as unconfirmed, and each other that its duties would use up, as insufficient. So is
// each position that needs a part and has none, as empty.
pub spec fn are_named(obstacles: Obstacles, mounts: [Mount]) -> Bool {
  names_expired = every mount in mounts {
    if mount.part is some(part) and part.total_km >= part.limit_km {
      any worn in obstacles.expired { describes(worn, mount) }
    }
  }

  names_only_expired = every worn in obstacles.expired {
    worn.total_km >= worn.limit_km and any mount in mounts { describes(worn, mount) }
  }

  names_unconfirmed = every mount in mounts {
    if mount.part is some(part) and is_in_doubt(part) {
      any worn in obstacles.unconfirmed { describes(worn, mount) }
    }
  }

  names_only_unconfirmed = every worn in obstacles.unconfirmed {
    any mount in mounts {
      describes(worn, mount)
        and mount.part is some(part)
        and is_in_doubt(part)
        and worn.open_swaps == some(part.open_swaps)
    }
  }

  names_insufficient = every mount in mounts {
    if mount.part is some(part) and falls_short(part) {
      any worn in obstacles.insufficient { describes(worn, mount) }
    }
  }

  names_only_insufficient = every worn in obstacles.insufficient {
    any mount in mounts {
      describes(worn, mount) and mount.part is some(part) and falls_short(part)
    }
  }

  names_empty = every mount in mounts {
    if mount.is_required and mount.part is none { obstacles.empty_positions.has(mount.position) }
  }

  names_only_empty = every name in obstacles.empty_positions {
    any mount in mounts {
      mount.position == name and mount.is_required and mount.part is none
    }
  }

  names_expired
    and names_only_expired
    and names_unconfirmed
    and names_only_unconfirmed
    and names_insufficient
    and names_only_insufficient
    and names_empty
    and names_only_empty
}

spec fn is_in_doubt(part: FittedPart) -> Bool {
  part.total_km < part.limit_km <= part.total_km + part.unconfirmed_km
}

spec fn falls_short(part: FittedPart) -> Bool {
  part.total_km + part.unconfirmed_km
    < part.limit_km
    <= part.total_km + part.unconfirmed_km + part.pending_km
}

pub fn obstacles(mounts: [Mount]) -> Obstacles {
  claim result.is_empty() == is_fit(mounts)
  claim are_named(result, mounts)

  var expired = List<WornPart>(), unconfirmed = List<WornPart>(), insufficient = List<WornPart>()
  for mount in mounts {
    part = mount.part else continue
    worn = part.worn_at(mount.position)
    if worn.remaining_km <= 0 {
      expired.push(worn)
    } else if worn.remaining_km <= worn.unconfirmed_km {
      unconfirmed.push(WornPart { ..worn, open_swaps: part.open_swaps })
    } else if worn.assured_km() <= 0 {
      insufficient.push(worn)
    }
  }

  empty = mounts.filter(mount => mount.is_required and mount.part is none)
  Obstacles {
    expired,
    unconfirmed,
    insufficient,
    empty_positions: empty.map(mount => mount.position),
  }
}
