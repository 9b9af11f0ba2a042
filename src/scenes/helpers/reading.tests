// Asks for reports as an engineer, and puts them in a form that's short to compare.
import json
import server/scenarios { Reply }
import ../../stalls { Outcome, Stall }
import ./sending { player_path }
import ./serving { engineer, moment, nine_oclock }

pub fn gala_report(name: Str) -> Reply { engineer().get("/broadcasts/gala/{name}") }

pub fn quality(query: Str = "") -> Reply { gala_report("quality?{query}") }

pub fn compact(text: Str) -> Text { text.words().list().join("") }

pub fn column(reply: Reply, list: Str, field: Str) -> List<Text> {
  List.filled_by(reply.int_at("{list}.size"), i => reply.text_at("{list}.{i}.{field}"))
}

// Each of a player's sessions, as in "starting 400, playing 600".
pub fn timelines(player: Int) -> List<Text> {
  reply = engineer().get(player_path(player))
  List.filled_by(reply.int_at("sessions.size"), index => {
    spans = "sessions.{index}.timeline"
    List
      .filled_by(reply.int_at("{spans}.size"), at => {
        "{reply.text_at("{spans}.{at}.state")} {reply.int_at("{spans}.{at}.ms")}"
      })
      .join(", ")
  })
}

// Each listed player's stalls.
pub fn listed_stalls(query: Str) -> List<List<Stall>> {
  reply = gala_report("stalls?{query}")
  List.filled_by(reply.int_at("players.size"), index => {
    json.decode<List<Stall>>(reply.json_at("players.{index}.stalls"))
  })
}

pub fn stall_at(ms_after_nine: Int, ms: Int, outcome: Outcome) -> Stall {
  Stall { at: moment(ms_after_nine), ms, outcome }
}

const figure_columns: List<Text> = [
  "times.starting_ms", "times.playing_ms", "times.seeking_ms", "times.stalled_ms", "stall_ppm",
  "stalls.count", "stalls.ended_in_leaving", "stalled_players", "startups.count",
  "startups.median_wait_ms", "startups.p95_wait_ms",
]

// The figures at `path`, in the order of `figure_columns`.
pub fn figure_row(reply: Reply, path: Str) -> Text {
  figure_columns.map(name => reply.json_at("{path}.{name}")).join(" ")
}

pub fn figure_rows(reply: Reply, list: Str) -> List<Text> {
  List.filled_by(reply.int_at("{list}.size"), i => figure_row(reply, "{list}.{i}.figures"))
}

// Each incident's range, `stall_ppm`, `stalled_players` and worst device.
pub fn incident_rows(query: Str) -> List<Text> {
  reply = quality(query)
  List.filled_by(reply.int_at("incidents.size"), index => {
    path = "incidents.{index}"
    times = ["from", "to"].map(name => {
      "{json.decode<Moment>(reply.json_at("{path}.{name}")).ms() - nine_oclock}"
    })

    figures = ["stall_ppm", "stalled_players"].map(name => reply.json_at("{path}.figures.{name}"))
    (times + figures + [reply.text_at("{path}.worst_device")]).join(" ")
  })
}
