# Notes

## Open questions
- **How long is silence?** Here it's more than 90 seconds between two events, or since the last one,
  which is three heartbeats. It's measured by the events' own times, since measuring by arrival
  would make the totals depend on arrival.
- **How soon is "right after" a seek?** Here it's until the player has buffered the new position, and
  for 2 seconds after that.
- **Can players' clocks be trusted?** Here they are. One that's hours off still gives the right
  durations, but puts its viewer at the wrong place on the audience curve.
- **Is a paused viewer part of the audience?** Here they are, while their player sends heartbeats.
- **How long should events be kept?** Nothing is removed.

## Rules that must always hold
1. A session's starting, playing, paused, seeking and stalled milliseconds add up exactly to its
   length.
2. Buffering right after a viewer's own seek never counts as a stall.
3. The same events give the same totals in any order of arrival, however often they're sent.
4. A session that falls silent is closed at its last event, and the silence counts as nothing.
5. No player is counted as two viewers at the same moment.
6. An event that was acknowledged isn't lost.
7. Only staff can read the figures, and only engineers can read one viewer's sessions.
