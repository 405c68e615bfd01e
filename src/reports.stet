// A supervisor's view of the whole fleet.
import json { Json }
import server/db { Tx }
import server/http
import server/verbs { Verbs }
import ./access { Supervisor }
import ./fitness { WornPart }
import ./inspection
import ./terms { Km }
import ./trams { Tram }

pub fn add_routes(edit router: http.Router<Text>) {
  router.query("GET /reports/near-limit", near_limit)
}

type MarginKm = Km where it >= 0, "can't be negative"
data Margin is http.Query { within_km: MarginKm = 5_000 }

data WornTram is Json { tram: Text, parts: List<WornPart> }
data NearLimit is Json { trams: List<WornTram> }

// The part with the least left comes first, and so does its tram. It inspects each tram as a
// release does, so the two can't disagree.
fn near_limit(_: Supervisor, edit tx: Tx, margin: Margin) -> NearLimit {
  var found = List<WornTram>()
  for tram in tx.all<Tram>("select * from {access.trams()} order by number") {
    var parts = fitness.worn_parts(inspection.mounts(edit tx, tram), margin.within_km)
    parts.sort_by(part => part.remaining_km)
    if not parts.is_empty() { found.push(WornTram { tram: tram.number, parts }) }
  }

  found.sort_by(worn => worn.parts[0].remaining_km)
  NearLimit { trams: found }
}
