# Notes

## Rules that must always hold
1. The starting, playing, paused, seeking and stalled milliseconds add up exactly to the length, for a
   session and for every period of a quality report.
2. Buffering right after a viewer's own seek never counts as a stall, even with other events missing.
3. The same events give the same totals in any order of arrival, however often they're sent. Once
   missing events arrive, every answer is as if they had come in order.
4. A session that falls silent is closed at its last event. The silence counts as nothing, and never
   makes one startup or stall count twice, unless the viewer presses play again.
5. No player is counted as two viewers at the same moment.
6. An event that was acknowledged isn't lost.
7. Only staff can read the figures, and only engineers can read figures by device, the quality report
   or one viewer's sessions. One device's audience curve is a figure by device.
8. The work that one address's posts can cause is limited, whatever is in them.
9. An event of an unknown type never costs a player its other events.
10. Stored sessions follow today's rules.
11. Time before a viewer presses play is never counted, once the player's first event has arrived.
12. However a quality report's range is cut, nothing is lost or counted twice. The points' times, stall
    counts and startup counts add up exactly to `overall`, and so do all the devices'. Over a range
    that holds every event, they equal the totals.
13. Every bad point is in exactly one incident, no other point is in any, and no two incidents touch.
14. At every point, the `viewers` of all the devices' audience curves add up exactly to the whole
    curve's.

## Other rules

### Posts
- A batch is refused whole if an event is malformed or numbered over 25,000, or if it's over 256 KiB.
  Unknown fields in it are ignored. A `type` is malformed if it isn't a string of valid Unicode.
- If one number is given to two known events, or to two unknown ones, the earlier-dated one is kept, and
  a tie goes by their types. `unknown_events` counts only those that are kept, and their names aren't
  stored.
- A device's name has up to 64 characters. If a player names two, the one that sorts first is kept, in
  every report.
- Players may post from any site's page, up to 5,000 times a second from one address. An address also
  gets 429 for the rest of a quarter of a second once it has caused 125,000 units of work in it. A post
  costs 10 for each event in it, 2 for each of its player's sessions and 1 for each span of their
  timelines. If it brings a late event, add 1 for each event that the player has. Posts that cost under
  100 aren't counted.

### Sessions
- While event 1 is missing, the first event that has arrived begins a session, whatever it is.
- A player that's waiting for `play` counts in `players`, `missing_events` and `unknown_events`. The
  `play` starts afresh, and remembers only whether the buffer is ready, and the viewer's latest seek.
- A seek before the first frame is part of starting. The 2 seconds after a seek lands run through a
  pause, and through an `end` and a new `play`.
- A pause isn't part of any wait, so a stall with a pause in the middle is two stalls. A pause or a
  ready buffer that takes no time splits no stall. Both hold after a silence too.
- After a silence, the new session's `startup` is `not_needed`, unless the player has yet to show a
  frame and the first event is `play`. That goes for a startup that was paused too. The rest of a wait
  that the silence cut adds nothing to `stalls.longest_ms` or `startups.wait_ms`.
- A stall ended in leaving if it was the last that counts in its session, and the session closed, by
  `end` or by silence, before the picture moved again. A pause or a seek in between doesn't change that.
  But it's `stayed` if, at the session's last event, no `seek` or `buffer_empty` has followed the latest
  `buffer_ready`, even while paused. A stall that takes no time counts only if it's the last that was
  heard in its session, and no `end` has closed that.

### Reports
- Figures cover the events that have arrived, so a late one can change them: a late seek takes back a
  stall, and a late heartbeat joins two sessions. `missing_events` counts the numbers in the gaps.
- `startups.wait_ms` covers the completed startups. `times.starting_ms` also has the waits that were
  abandoned or are still going on.
- A viewer is counted from their session's first millisecond up to, but not at, its last, even while
  paused. An open session is counted up to its last event, so the last 30 seconds of a live curve read
  low. `open_sessions` in the totals is the number who are watching now.
- A range runs up to, but not at, `to`, which has to be after `from` once any fraction of a millisecond
  is dropped. A broadcast's times only set the default range of its curve and its quality report, so its
  totals and its list of stalls cover all of its events. A curve has up to 100,000 points.
- An empty `from`, `to` or `device` counts as left out. A `device` has to match exactly, and an unknown
  name matches no player. An editor who asks for a device's curve gets 403, whether or not the device or
  the broadcast exists.

### Stored data
- Broadcasts, players and events are kept for good.
- After a release that changes how events are read, stored sessions are rebuilt in the background.
  Until that's done, reports mix the old rules with the new.
