// The limit on the work that one address can cause.
import tasks
import server/scenarios { Reply, anonymous, wait }
import ../event { Event, Kind }
import ../examples { event_at }
import ../main
import ./helpers/sending { as_sent, batch_of, player_path }
import ./helpers/serving { add_gala, token_settings }

with scenarios

const stranger = "203.0.113.7"

fn post_from(address: Str, number: Int, events: [Event]) -> Reply {
  client = anonymous().with_header("x-forwarded-for", address)
  client.post("{player_path(number)}/events", batch_of("tv", as_sent(events)))
}

const big_player_size = 8000

type Shape = one_span | many_spans | many_sessions

fn Shape.event(self, seq: Int) -> Event {
  steady: Kind = if seq == 1 { :play } else { :heartbeat }
  match self {
    :one_span => event_at(seq, 1000 + seq, steady)
    :many_spans => event_at(seq, 1000 + seq, if seq % 2 == 0 { :pause } else { :play })
    :many_sessions => event_at(seq, seq * 100_000, steady)
  }
}

fn Shape.batch(self, after_seq: Int) -> List<Event> {
  List.filled_by(1000, i => @event(after_seq + i + 1))
}

type Flood = repeats | next_events | late_events | new_players

fn Flood.post(self, shape: Shape, index: Int) -> Reply {
  match self {
    :repeats => post_from(stranger, 0, [shape.event(1)])
    :next_events => post_from(stranger, 0, [shape.event(big_player_size + 1 + index)])
    :late_events => post_from(stranger, 0, [event_at(2 + index, 0, :heartbeat)])
    :new_players => post_from(stranger, 100 + index, shape.batch(0))
  }
}

// The posts are sent at once, unless overtaking would make the next events late ones.
fn Flood.statuses(self, shape: Shape) -> List<Int> {
  if self is :next_events {
    return List.filled_by(50, i => Int(@post(shape, i).status()))
  }

  tasks.map_index(50, i => Int(@post(shape, i).status()))
}

// The least that one post costs, in the units of NOTES.md.
fn Flood.least_work(self, shape: Shape) -> Int {
  if self is :new_players { return 10 * 1000 }
  if self is :late_events or shape is not :one_span { big_player_size } else { 0 }
}

test "no address gets more than its share of the store, whatever it has stored and posts" {
  set_time_limit(120s)
  (shape, flood) = (each(Shape.all), each(Flood.all))
  scenarios.run(main.main, settings: token_settings + ["STET_BEHIND_PROXY=http"], () => {
    _ = add_gala()
    for after_seq in 0..big_player_size by 1000 {
      expect post_from(stranger, 0, shape.batch(after_seq)).status() == 200
      wait(1s)
    }

    began = Clock.now()
    statuses = flood.statuses(shape)
    expect post_from("198.51.100.9", 1, [event_at(1, 0, :play)]).status() == 200

    // That's 500,000 units a second, with room for a burst.
    work = statuses.count(status => status == 200) * flood.least_work(shape)
    expect work <= 500 * (Clock.now() - began).ms() + 300_000
    expect statuses.has(200) and statuses.all(status => status is 200 | 429)

    if statuses.find(429) is some(refused) {
      expect flood.least_work(shape) > 0
      wait(1s)
      expect flood.post(shape, refused).status() == 200
    }
  })
}
