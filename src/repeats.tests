// Swaps that are sent again, with no key.
import json { Json }
import tasks
import server/scenarios
import ./scenes { Depot, SwapSent, february, is_refused, new_depot, with_server }

with scenarios

type Position = front | rear
type Motor = a | b
type Day = Int where 1 <= it <= 3

// With no day, it has just happened.
data Entry { position: Position, off: Motor?, on: Motor?, day: Day?, is_out_of_order: Bool }

// The serials are sent in lower case, and listed in upper.
fn Entry.sent(self) -> SwapSent {
  SwapSent {
    position: @position.name,
    off: @off.map(motor => "{motor.name}"),
    on: @on.map(motor => "{motor.name}"),
    at: @day.map(day => february(day)),
    is_out_of_order: @is_out_of_order,
  }
}

data Listed is Json {
  id: Int,
  position: Text,
  off: Text?,
  on: Text?,
  at: Moment,
  voided_at: Moment?,
}

fn saved_swaps(depot: Depot) -> List<Listed> {
  listed = json.decode<List<Listed>>(depot.mechanic.get("/trams/T1/swaps").json_at("items"))
  listed.filter(swap => swap.voided_at is none)
}

fn open_swaps(depot: Depot) -> List<Text> {
  ["A", "B"].map(serial => depot.mechanic.get("/parts/{serial}").json_at("open_swaps"))
}

// Sends it, and expects `repeated_swap` exactly if the list shows that it's a repeat.
fn send(depot: Depot, swap: SwapSent) {
  before = saved_swaps(depot)
  is_repeat = swap.is_out_of_order
    and swap.at is none
    and before.filter(each => each.position == swap.position).max_by(each => each.at)
      is some(latest)
    and latest.off == swap.off.map(serial => serial.upper_ascii())
    and latest.on == swap.on.map(serial => serial.upper_ascii())

  reply = depot.swap(swap)
  expect is_refused(reply, 409, "repeated_swap") == is_repeat
  expect saved_swaps(depot).size == before.size + if reply.status() == 201 { 1 } else { 0 }
}

type Step = send(Entry) | send_twice(Entry) | void(pick: u8)
type Steps = List<Step> where it.size <= 12

test "sending a swap again never opens another, and only a repeat is refused as one" (
  steps: Steps,
) {
  set_time_limit(120s)
  with_server(() => {
    depot = new_depot()
    for step in steps {
      match step {
        :send(entry) => send(depot, entry.sent())
        :send_twice(entry) => {
          send(depot, entry.sent())
          once = open_swaps(depot)
          send(depot, entry.sent())
          expect open_swaps(depot) == once
        }
        :void(pick) => {
          saved = saved_swaps(depot)
          if not saved.is_empty() { _ = depot.correct_swaps([saved[pick % saved.size].id], []) }
        }
      }
    }
  })
}

fn marked() -> SwapSent { SwapSent { off: "A", on: "B", is_out_of_order: true } }

test "a request with a repeat in it saves nothing, in whatever order it has its swaps" {
  with_server(() => {
    depot = new_depot()
    _ = depot.swapped(marked())
    other = each(
      SwapSent { position: "rear", on: "C" },
      SwapSent { off: "B", on: "A", at: saved_swaps(depot)[0].at + 1ms },
    )
    refused = depot.swap_all(each([other, marked()], [marked(), other]))
    expect is_refused(refused, 409, "repeated_swap") and saved_swaps(depot).size == 1
    expect refused.text_at("tram") == "T1" and refused.text_at("position") == "front"
  })
}

test "a swap is compared with the one that happened last, and not the one that was entered last" {
  with_server(() => {
    depot = new_depot()
    first = depot.swapped(marked())
    _ = depot.swapped(SwapSent { on: "A", at: february(1) })
    expect is_refused(depot.swap(marked()), 409, "repeated_swap")

    _ = depot.correct_swaps([first], [])
    expect depot.swap(marked()).status() == 201
  })
}

test "a marked swap that's retried with its key gets the first reply" {
  with_server(() => {
    mechanic = new_depot().mechanic.with_header("idempotency-key", "sheet 1")
    first = scenes.send_swaps(mechanic, [marked()])
    second = scenes.send_swaps(mechanic, [marked()])
    expect second.status() == 201 and second.body == first.body
  })
}

test "when a marked swap is sent twice at once, it's saved once" {
  with_server(() => {
    depot = new_depot()
    replies = simulate(only: [], () => tasks.map_index(2, _ => depot.swap(marked())))
    expect replies.count(reply => is_refused(reply, 409, "repeated_swap")) == 1
    expect saved_swaps(depot).size == 1
  })
}
