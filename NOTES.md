# Notes

## Open questions
- **How long is silence?** Here it's more than 90 seconds between two events, or since the last one,
  which is three heartbeats. It's measured by the events' own times, since measuring by arrival
  would make the totals depend on arrival.
- **How soon is "right after" a seek?** Here it's until the player has buffered the new position, and
  for 2 seconds after that, even if the stream has ended and been started again meanwhile. If `end`
  comes before the position is buffered, the 2 seconds run from then, so that a seek which was given
  up can't excuse a stall in a much later session. They also run during a pause, so a viewer who
  seeks while paused, plays 7 seconds later and buffers at once has a stall. They could count only
  playing time instead.
- **Can players' clocks be trusted?** Here they are. Correcting them by when posts arrive would make
  the totals depend on arrival, so the alternative is for players to date events by a steady timer
  that they set from a server.
  - A clock that's steadily off gives the right durations, at the wrong place on the audience curve.
  - If it's over 90 seconds behind, a viewer who's watching shows as gone, and their stall as left.
    If it's ahead, a silent session stays open for that much longer, up to a day.
  - If it's set back an hour, the next hour of viewing takes no time, and its stalls are lost.
- **Should an unknown event give way to a known one with its number but a later time?** Here the
  earlier one is kept, as a heartbeat would be, so the known one is lost. It takes a player that gives
  one number to two events. The known one could be kept whatever its time.
- **Is a paused viewer part of the audience?** Here they are, while their player sends heartbeats.
- **How long should events be kept?** Nothing is removed.
- **Should players have to prove who they are?** They don't, so anyone can post made-up sessions.
  A player's random id is all that protects it, and only engineers are shown those. Whoever learns
  one can post as that player, and so alter or erase its sessions and see how many events it has
  sent. Made-up sessions can't be removed, and every report reads them: after 20,000 full batches,
  a report took 16 seconds, and one is cut off at 30. The limits on posts are for each address, so a
  few addresses together can still keep the server busy.

## Rules that must always hold
1. A session's starting, playing, paused, seeking and stalled milliseconds add up exactly to its
   length.
2. Buffering right after a viewer's own seek never counts as a stall.
3. The same events give the same totals in any order of arrival, however often they're sent.
4. A session that falls silent is closed at its last event, and the silence counts as nothing.
5. No player is counted as two viewers at the same moment.
6. An event that was acknowledged isn't lost.
7. Only staff can read the figures, and only engineers can read figures by device or one viewer's
   sessions.
8. The work that one address's posts can cause is limited, whatever is in them.
9. An event of an unknown type never costs a player its other events.
10. Stored sessions follow today's rules.
11. Time before a viewer presses play is never counted, once the player's first event has arrived.

## Other rules
- Events count in the order of their numbers. One that's dated before the event ahead of it is taken
  to have happened at that event's time, even after `end`.
- Figures cover the events that have arrived, so a late one can change them: a late seek takes back
  a stall, and a late heartbeat joins two sessions. `missing_events` counts the gaps in the numbers.
- After a release that changes how events are read, stored sessions are rebuilt in the background.
  Until that's done, reports mix the old rules with the new.
- If one number is given to two events, the earlier-dated one is kept, and a tie goes by their types,
  with an unknown type last. `unknown_events` counts only those that are kept, and their names aren't
  stored. If a player names two devices, the one that sorts first is kept.
- An open session is counted up to its last event, so the last 30 seconds of a live curve read low.
  `open_sessions` in the totals is the number who are watching now.
- A player that's heard again after a silence begins a new session, in the state that it was in, and
  with no new startup if it had shown a frame.
- A player that's waiting for `play` counts in `players`, `missing_events` and `unknown_events`. The
  `play` starts afresh, and remembers only whether the buffer is ready, and the viewer's latest seek.
- While event 1 is missing, the first event that has arrived begins a session, whatever it is.
- A seek before the first frame is part of starting. A pause isn't part of any wait, so a stall with
  a pause in the middle is two stalls.
- A stall ended in leaving if it was the session's last, and the session closed, by `end` or by
  silence, before the picture moved again. A pause or a seek in between doesn't change that.
- A stall that takes no time isn't counted, unless it's the last that was heard in its session.
- `startups.wait_ms` covers the sessions that reached a first frame. `times.starting_ms` also has the
  waits that were abandoned or are still going on.
- A viewer is counted from their session's first millisecond up to, but not at, its last.
- A broadcast's times only set its curve's default range. Its totals cover all of its events.
- A batch is refused whole if an event is malformed, is numbered over 25,000 or is dated more than a
  day ahead, or if it's over 256 KiB. Unknown fields in it are ignored. A `type` is malformed if it
  isn't a string of valid Unicode.
- Players don't sign in, and may post from any site's page, up to 5,000 times a second from one
  address. A device's name has up to 64 characters, and a curve up to 100,000 points.
- An address gets 429 for the rest of a quarter of a second once it has caused 125,000 units of work
  in it. A post costs 10 for each event in it, 2 for each of its player's sessions and 1 for each span
  of their timelines. If it brings a late event, add 1 for each event that the player has. Posts that
  cost under 100 aren't counted.
