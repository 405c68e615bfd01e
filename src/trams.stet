// Trams, and the positions on them where parts are mounted.
import error
import json { Json }
import sql { Row }
import server/db { Page, Tx }
import server/http { Created }
import server/owned
import server/row
import server/row_ids { Id }
import server/verbs { Verbs }
import ./access { AnyRole, Positions, Supervisor, Trams }
import ./refusals
import ./terms { Kind, Label }

pub fn add_routes(edit router: http.Router<Text>) {
  router.change("POST /trams", add_tram)
  router.read("GET /trams", list_trams)
  router.change("PUT /trams/:number/positions/:name", set_position)
}

pub data Tram is Json, Row { id: Id<Trams>, number: Text }

// A tram can't be released while a position that's required is empty.
pub data Position is Json, Row { id: Id<Positions>, name: Text, kind: Kind, is_required: Bool }

pub fn find(edit tx: Tx, number: Str) -> Tram {
  tx.one<Tram>("select * from {access.trams()} where upper(number) = upper({number})")
    else fail refusals.unknown("unknown_tram", `There's no tram {tram}.`, [("tram", number)])
}

pub fn find_position(edit tx: Tx, number: Str, name: Str) -> Position {
  tram = find(edit tx, number)
  tx.one<Position>(
    "select * from {access.positions()} where tram_id = {tram.id} and upper(name) = upper({name})"
  )
    else fail refusals.unknown("unknown_position", `Tram {tram} has no position {position}.`, [
      ("tram", number),
      ("position", name),
    ])
}

data NewPosition is Json { name: Label, kind: Kind, is_required: Bool = true }
type NewPositions = List<NewPosition> where 1 <= it.size <= 200, "must have 1 to 200 positions"
data NewTram is Json { number: Label, positions: NewPositions }

fn add_tram(supervisor: Supervisor, edit tx: Tx, new: NewTram) -> Created<Tram> {
  if Set.of(new.positions.map(position => position.name.lower_ascii())).size < new.positions.size {
    fail error.bad_request("two positions have the same name")
  }

  tram = tx.execute_one<Tram>("""
    insert into {access.trams_to_add(supervisor)} (number) values ({new.number})
    on conflict do nothing returning *
    """)
    else fail error.conflict("there's already a tram with that number", "number_taken")

  for position in new.positions { _ = save_position(supervisor, edit tx, tram, position) }

  Created(tram)
}

fn list_trams(_: AnyRole, paging: owned.Wanted<100>) -> Page<Tram> {
  db.page<Tram>(access.trams(), "number, id", paging.page())
}

data PositionSettings is Json { kind: Kind, is_required: Bool = true }

// Adds a position to a tram, or corrects one that it has.
fn set_position(
  supervisor: Supervisor,
  edit tx: Tx,
  number: Label,
  name: Label,
  wanted: PositionSettings,
) -> Position {
  tram = find(edit tx, number)
  position = NewPosition { name, kind: wanted.kind, is_required: wanted.is_required }
  save_position(supervisor, edit tx, tram, position)
}

fn save_position(supervisor: Supervisor, edit tx: Tx, tram: Tram, new: NewPosition) -> Position {
  row.required(tx.execute_one<Position>("""
    insert into {access.positions_to_set(supervisor)} (tram_id, name, kind, is_required)
    values ({tram.id}, {new.name}, {new.kind}, {new.is_required})
    on conflict (tram_id, upper(name))
    do update set kind = excluded.kind, is_required = excluded.is_required
    returning *
    """))
}
