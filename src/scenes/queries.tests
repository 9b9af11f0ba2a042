// The ranges and page sizes that several routes take.
import server/scenarios
import ./helpers/reading { gala_report, listed_stalls, quality, stall_at }
import ./helpers/sending { post_in_order }
import ./helpers/serving { engineer, moment, with_short_gala }

with scenarios

test "a broadcast's times set the range of only its curve and its quality report" {
  with_short_gala(() => {
    _ = post_in_order(1, [
      (200_000, "play"),
      (201_000, "buffer_ready"),
      (210_000, "buffer_empty"),
      (215_000, "end"),
    ])

    expect gala_report("totals").int_at("length_ms") == 15_000
    expect gala_report("audience").int_at("peak.viewers") == 0
    expect quality().int_at("overall.length_ms") == 0 and quality().int_at("device_count") == 1

    after_the_end = "from={moment(190_000)}"
    for query in ["", after_the_end] {
      expect listed_stalls(query) == [[stall_at(210_000, 5000, :left)]]
    }

    for report in ["audience", "quality"] {
      expect gala_report("{report}?{after_the_end}").status() == 400
    }
  })
}

test "a range within one millisecond is refused, once its broadcast has been found" {
  query = "from=2027-03-01T09:00:00.0001Z&to=2027-03-01T09:00:00.0009Z"
  with_short_gala(() => {
    for report in ["audience", "quality", "stalls"] {
      reply = gala_report("{report}?{query}")
      expect reply.status() == 400 and reply.text_at("message") == "to has to be after from"
      expect engineer().get("/broadcasts/news/{report}?{query}").status() == 404
    }
  })
}

test "a page has 1 to 500 items" {
  with_short_gala(() => {
    for path in ["/broadcasts", "/broadcasts/gala/stalls"] {
      statuses = [0, 1, 500, 501].map(limit => engineer().get("{path}?limit={limit}").status())
      expect statuses == [400, 200, 200, 400]
    }
  })
}
