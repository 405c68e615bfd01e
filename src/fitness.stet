// Whether a tram may carry passengers, given what's on it.
import json { Json }
import ./terms { Kind, Km }

pub data FittedPart is Json { serial: Text, limit_km: Km, total_km: Km }

// A position, and the part that's in it now.
pub data Mount is Json { position: Text, kind: Kind, is_required: Bool, part: FittedPart? }

// `remaining_km` is negative if the part is past its limit.
pub data WornPart is Json {
  position: Text,
  serial: Text,
  limit_km: Km,
  total_km: Km,
  remaining_km: Km,
}

pub data Obstacles is Json { expired: List<WornPart>, empty_positions: List<Text> }

pub fn Obstacles.is_empty(self) -> Bool { @expired.is_empty() and @empty_positions.is_empty() }

// Every part has life left, and no position that needs a part is without one.
pub spec fn is_fit(mounts: [Mount]) -> Bool {
  every mount in mounts {
    if mount.part is some(part) { part.total_km < part.limit_km } else { not mount.is_required }
  }
}

pub spec fn describes(worn: WornPart, mount: Mount) -> Bool {
  mount.part is some(part)
    and worn.position == mount.position
    and worn.serial == part.serial
    and worn.limit_km == part.limit_km
    and worn.total_km == part.total_km
    and worn.remaining_km == part.limit_km - part.total_km
}

// Returns the parts that have at most `within_km` left, including any that are past their limit.
pub fn worn_parts(mounts: [Mount], within_km: Km) -> List<WornPart> {
  claim every mount in mounts {
    if mount.part is some(part) and part.total_km + within_km >= part.limit_km {
      any worn in result { describes(worn, mount) }
    }
  }

  claim every worn in result {
    worn.remaining_km <= within_km and any mount in mounts { describes(worn, mount) }
  }

  var found = List<WornPart>()
  for mount in mounts {
    part = mount.part else continue
    remaining_km = part.limit_km - part.total_km
    if remaining_km > within_km { continue }
    found.push(WornPart {
      position: mount.position,
      serial: part.serial,
      limit_km: part.limit_km,
      total_km: part.total_km,
      remaining_km,
    })
  }

  found
}

// Each part that has used up its life is named, and no other. So is each position that needs a
// part and has none.
pub spec fn are_named(obstacles: Obstacles, mounts: [Mount]) -> Bool {
  names_expired = every mount in mounts {
    if mount.part is some(part) and part.total_km >= part.limit_km {
      any worn in obstacles.expired { describes(worn, mount) }
    }
  }

  names_only_expired = every worn in obstacles.expired {
    worn.total_km >= worn.limit_km and any mount in mounts { describes(worn, mount) }
  }

  names_empty = every mount in mounts {
    if mount.is_required and mount.part is none { obstacles.empty_positions.has(mount.position) }
  }

  names_only_empty = every name in obstacles.empty_positions {
    any mount in mounts {
      mount.position == name and mount.is_required and mount.part is none
    }
  }

  names_expired and names_only_expired and names_empty and names_only_empty
}

pub fn obstacles(mounts: [Mount]) -> Obstacles {
  claim result.is_empty() == is_fit(mounts)
  claim are_named(result, mounts)

  empty = mounts.filter(mount => mount.is_required and mount.part is none)
  Obstacles { expired: worn_parts(mounts, 0), empty_positions: empty.map(mount => mount.position) }
}
