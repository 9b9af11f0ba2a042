# Notes

## Rules that must always hold
1. A session's starting, playing, paused, seeking and stalled milliseconds add up exactly to its
   length.
2. Buffering right after a viewer's own seek never counts as a stall, even with other events missing.
3. The same events give the same totals in any order of arrival, however often they're sent. Once
   missing events arrive, every answer is as if they had come in order.
4. A session that falls silent is closed at its last event, and the silence counts as nothing.
5. No player is counted as two viewers at the same moment.
6. An event that was acknowledged isn't lost.
7. Only staff can read the figures, and only engineers can read figures by device, the quality report
   or one viewer's sessions. One device's audience curve is a figure by device.
8. The work that one address's posts can cause is limited, whatever is in them.
9. An event of an unknown type never costs a player its other events.
10. Stored sessions follow today's rules.
11. Time before a viewer presses play is never counted, once the player's first event has arrived.
12. However a quality report's range is cut, nothing is lost or counted twice. The points' times, stall
    counts and startup counts add up exactly to `overall`, and so do all the devices'. Over a range
    that holds every event, they equal the totals.
13. In every period of that report, the five states add up exactly to its length.
14. Every bad point is in exactly one incident, no other point is in any, and no two incidents touch.
15. At every point, the `viewers` of all the devices' audience curves add up exactly to the whole
    curve's.
16. A silence never makes one startup or stall count twice, unless the viewer presses play again.

## Other rules
- Silence is over 90 seconds between two events, or since the last one, by the events' own times.
- "Right after" a seek is until the player has buffered the new position, and for 2 seconds more.
  Those run through a pause, and through an `end` and a new `play`. If `end` cuts the seek short,
  they run from that.
- A paused viewer is part of the audience, while their player sends heartbeats.
- Nothing is removed.
- Players' clocks are trusted, and players don't sign in. README.md gives the limits of both.
- Events count in the order of their numbers. One that's dated before the event ahead of it is taken
  to have happened at that event's time, even after `end`.
- Figures cover the events that have arrived, so a late one can change them: a late seek takes back
  a stall, and a late heartbeat joins two sessions. `missing_events` counts the gaps in the numbers.
- After a release that changes how events are read, stored sessions are rebuilt in the background.
  Until that's done, reports mix the old rules with the new.
- If one number is given to two events, a known type is kept over an unknown one, whatever their
  times. Otherwise the earlier-dated one is kept, and a tie goes by their types. A known event that an
  earlier release dropped for an unknown one stays lost, unless it's sent again.
- `unknown_events` counts only those that are kept, and their names aren't stored.
- If a player names two devices, the one that sorts first is kept, in every report.
- A `device` in a query has to match exactly, and an unknown name matches no player.
- An editor who asks for a device's curve gets 403, whether or not the device or the broadcast exists.
- An open session is counted up to its last event, so the last 30 seconds of a live curve read low.
  `open_sessions` in the totals is the number who are watching now.
- A player that's heard again after a silence begins a new session, in the state that it was in, unless
  that event is `end`. Its `startup` is `not_needed`, unless it has yet to show a frame and that event
  is `play`. That goes for a startup that was paused too.
- The `buffer_ready` that's read into a gap does all that a real one would, also just after a silence.
- The rest of a stall after a silence adds nothing to `stalls.longest_ms`, and a pause in it still makes
  a new stall. A pause or a ready buffer that takes no time splits no stall, even just after a silence.
- A player that's waiting for `play` counts in `players`, `missing_events` and `unknown_events`. The
  `play` starts afresh, and remembers only whether the buffer is ready, and the viewer's latest seek.
- While event 1 is missing, the first event that has arrived begins a session, whatever it is.
- A seek before the first frame is part of starting. A pause isn't part of any wait, so a stall with
  a pause in the middle is two stalls.
- A stall ended in leaving if it was the session's last, and the session closed, by `end` or by
  silence, before the picture moved again. A pause or a seek in between doesn't change that. But it's
  `stayed` if the buffer is ready at the session's last event, even while paused. Ready means that no
  `seek` or `buffer_empty` has followed the latest `buffer_ready`.
- A stall that takes no time isn't counted, unless it's the last that was heard in its session, and no
  `end` has closed that. One that isn't counted has no say in which stall was the session's last.
- `startups.wait_ms` covers the completed startups. `times.starting_ms` also has the waits that were
  abandoned or are still going on, and the rest of any that a silence cut.
- A viewer is counted from their session's first millisecond up to, but not at, its last.
- A broadcast's times only set the default range of its curve and its quality report. Its totals cover
  all of its events.
- A range or a period runs up to, but not at, its end, so it doesn't hold an event that's dated `to`.
  A fraction of a millisecond in `from` or `to` is dropped. An empty `from`, `to` or `device` counts
  as left out.
- A stall counts in the period where it began, with its real outcome, and a startup in the one where
  its session began, with its whole wait. The list of stalls goes by where they began too.
- A batch is refused whole if an event is malformed, is numbered over 25,000 or is dated more than a
  day ahead, or if it's over 256 KiB. Unknown fields in it are ignored. A `type` is malformed if it
  isn't a string of valid Unicode.
- Players may post from any site's page, up to 5,000 times a second from one address. A device's
  name has up to 64 characters, a curve up to 100,000 points, and a quality report up to 10,000.
- An address gets 429 for the rest of a quarter of a second once it has caused 125,000 units of work
  in it. A post costs 10 for each event in it, 2 for each of its player's sessions and 1 for each span
  of their timelines. If it brings a late event, add 1 for each event that the player has. Posts that
  cost under 100 aren't counted.
