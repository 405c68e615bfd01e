// Views of the whole fleet.
import json { Json }
import sql { Row }
import server/db { Tx }
import server/http
import server/verbs { Verbs }
import ./access { AnyRole, Supervisor }
import ./duties { Duty }
import ./fitness { Obstacles, WornPart }
import ./inspection { Inspected }
import ./terms { Km }
import ./trams { Tram }

pub fn add_routes(edit router: http.Router<Text>) {
  // A report holds every fitted part's stays at once. The usual limits would stop it at about
  // 200,000 of those, long before its time is up.
  router.with(http.Options { cpu: 5s, memory: 1 << 30 }, group => {
    group.query("GET /reports/near-limit", near_limit)
    group.query("GET /reports/duties", duty_board)
  })
}

type MarginKm = Km where it >= 0, "can't be negative"
data Margin is http.Query { within_km: MarginKm = 5_000 }

data WornTram is Json { tram: Text, parts: List<WornPart> }
data NearLimit is Json { trams: List<WornTram> }

// It makes the same inspection as a release, so the two can't disagree.
fn near_limit(_: Supervisor, edit tx: Tx, margin: Margin) -> NearLimit {
  claim if succeeds {
    last all_trams returned all
      and last inspection.inspect(fleet: all, proposed: none) returned fleet
      and fleet.map(each => each.tram) == all
      and lists_each_worn_part(result.trams, fleet, margin.within_km)
      and lists_nothing_else(result.trams, fleet, margin.within_km)
  }

  fleet = all_trams(edit tx)
  NearLimit { trams: worn_trams(inspection.inspect(edit tx, fleet, none), margin.within_km) }
}

spec fn lists_each_worn_part(listed: [WornTram], fleet: [Inspected], within_km: Km) -> Bool {
  every each in fleet {
    every mount in each.mounts {
      if mount.part is some(part)
          and part.total_km + part.unconfirmed_km + part.pending_km + within_km >= part.limit_km {
        any worn in listed {
          worn.tram == each.tram.number
            and any shown in worn.parts { fitness.describes(shown, mount) }
        }
      }
    }
  }
}

spec fn lists_nothing_else(listed: [WornTram], fleet: [Inspected], within_km: Km) -> Bool {
  every worn in listed {
    worn.parts.size > 0 and any each in fleet {
      worn.tram == each.tram.number and every shown in worn.parts {
        shown.remaining_km - shown.unconfirmed_km - shown.pending_km <= within_km
          and any mount in each.mounts { fitness.describes(shown, mount) }
      }
    }
  }
}

// The part that may have the least left comes first, and so does its tram.
fn worn_trams(fleet: [Inspected], within_km: Km) -> List<WornTram> {
  claim lists_each_worn_part(result, fleet, within_km)
  claim lists_nothing_else(result, fleet, within_km)

  var found = List<WornTram>()
  for each in fleet {
    var parts = fitness.worn_parts(each.mounts, within_km)
    parts.sort_by(part => part.assured_km())
    if not parts.is_empty() { found.push(WornTram { tram: each.tram.number, parts }) }
  }

  found.sort_by(worn => worn.parts[0].assured_km())
  found
}

fn all_trams(edit tx: Tx) -> List<Tram> {
  tx.all<Tram>("select * from {access.trams()} order by number")
}

data Unlogged is Row { release_id: Int, tram: Tram, duty: Duty }

data BoardEntry is Json {
  release: Int,
  tram: Text,
  duty: Duty,
  is_overdue: Bool,
  is_fit: Bool,
  obstacles: Obstacles,
}

data Board is Json { duties: List<BoardEntry> }

fn duty_board(_: AnyRole, edit tx: Tx) -> Board {
  // It has each duty that was read, with the verdict that its tram's page would give.
  claim if succeeds {
    last all_outstanding returned unlogged
      and last inspection.inspect(proposed: none) returned fleet
      and lists_each_duty(result.duties, unlogged, fleet)
  }

  unlogged = all_outstanding(edit tx)
  released = Map.of(unlogged, each => (each.tram.id.value, each.tram)).values()
  fleet = inspection.inspect(edit tx, released, none)
  Board { duties: board_entries(unlogged, fleet, Clock.now()) }
}

spec fn lists_each_duty(listed: [BoardEntry], unlogged: [Unlogged], fleet: [Inspected]) -> Bool {
  listed.size == unlogged.size and every i in 0..listed.size {
    listed[i].release == unlogged[i].release_id
      and listed[i].tram == unlogged[i].tram.number
      and listed[i].duty == unlogged[i].duty
      and any found in fleet {
        found.tram.id.value == unlogged[i].tram.id.value
          and listed[i].is_fit == fitness.is_fit(found.mounts)
          and fitness.are_named(listed[i].obstacles, found.mounts)
      }
  }
}

fn board_entries(unlogged: [Unlogged], fleet: [Inspected], now: Moment) -> List<BoardEntry> {
  claim lists_each_duty(result, unlogged, fleet)

  by_tram = fleet.group_by(found => found.tram.id.value)
  unlogged.map(each => {
    found = by_tram.get(each.tram.id.value) else panic("each duty's tram was inspected")
    obstacles = fitness.obstacles(found[0].mounts)
    BoardEntry {
      release: each.release_id,
      tram: each.tram.number,
      duty: each.duty,
      is_overdue: each.duty.ends_at <= now,
      is_fit: obstacles.is_empty(),
      obstacles,
    }
  })
}

fn all_outstanding(edit tx: Tx) -> List<Unlogged> {
  tx.all<Unlogged>("""
    select duty.release_id, tram.*, duty.starts_at, duty.ends_at, duty.km
    from {access.outstanding()} duty join {access.trams()} on tram.id = duty.tram_id
    order by duty.starts_at, duty.release_id
    """)
}
