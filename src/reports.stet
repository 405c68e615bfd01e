// A supervisor's view of the whole fleet.
import json { Json }
import server/db { Tx }
import server/http
import server/verbs { Verbs }
import ./access { Supervisor }
import ./fitness { Mount, WornPart }
import ./inspection
import ./terms { Km }
import ./trams { Tram }

pub fn add_routes(edit router: http.Router<Text>) {
  router.query("GET /reports/near-limit", near_limit)
}

type MarginKm = Km where it >= 0, "can't be negative"
data Margin is http.Query { within_km: MarginKm = 5_000 }

data WornTram is Json { tram: Text, parts: List<WornPart> }
data NearLimit is Json { trams: List<WornTram> }

data Inspected { tram: Tram, mounts: List<Mount> }

// It inspects each tram as a release does, so the two can't disagree.
fn near_limit(_: Supervisor, edit tx: Tx, margin: Margin) -> NearLimit {
  claim if succeeds {
    last inspect_fleet returned fleet
      and lists_each_worn_part(result.trams, fleet, margin.within_km)
      and lists_nothing_else(result.trams, fleet, margin.within_km)
  }

  NearLimit { trams: worn_trams(inspect_fleet(edit tx), margin.within_km) }
}

spec fn lists_each_worn_part(listed: [WornTram], fleet: [Inspected], within_km: Km) -> Bool {
  every each in fleet {
    every mount in each.mounts {
      if mount.part is some(part)
          and part.total_km + part.unconfirmed_km + within_km >= part.limit_km {
        any worn in listed {
          worn.tram == each.tram.number
            and any shown in worn.parts { fitness.describes(shown, mount) }
        }
      }
    }
  }
}

spec fn lists_nothing_else(listed: [WornTram], fleet: [Inspected], within_km: Km) -> Bool {
  every worn in listed {
    worn.parts.size > 0 and any each in fleet {
      worn.tram == each.tram.number and every shown in worn.parts {
        shown.remaining_km - shown.unconfirmed_km <= within_km
          and any mount in each.mounts { fitness.describes(shown, mount) }
      }
    }
  }
}

// The part that may have the least left comes first, and so does its tram.
fn worn_trams(fleet: [Inspected], within_km: Km) -> List<WornTram> {
  claim lists_each_worn_part(result, fleet, within_km)
  claim lists_nothing_else(result, fleet, within_km)

  var found = List<WornTram>()
  for each in fleet {
    var parts = fitness.worn_parts(each.mounts, within_km)
    parts.sort_by(part => part.assured_km())
    if not parts.is_empty() { found.push(WornTram { tram: each.tram.number, parts }) }
  }

  found.sort_by(worn => worn.parts[0].assured_km())
  found
}

fn inspect_fleet(edit tx: Tx) -> List<Inspected> {
  // No tram is left out, and each comes with its own parts.
  claim if succeeds {
    last all_trams returned trams and result.map(each => each.tram) == trams
  }

  claim if succeeds {
    every each in result {
      any inspection.mounts(_, tram) returned mounts { each.tram == tram and each.mounts == mounts }
    }
  }

  all_trams(edit tx).map(tram => Inspected { tram, mounts: inspection.mounts(edit tx, tram) })
}

fn all_trams(edit tx: Tx) -> List<Tram> {
  tx.all<Tram>("select * from {access.trams()} order by number")
}
