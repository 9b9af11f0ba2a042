# Reviews

## 2027-01-08, at 4140419: no bug found

Tried on the built server:
- 150 random nights, with 3,228 players whose events were shuffled, repeated, missing, misdated or
  given one number twice, from 12 callers at once. The totals, curves, quality reports (401 incidents)
  and paged stalls all matched a separately written model, over random ranges, steps and devices.
- Each report as a stranger, an editor and an engineer, and ways for an editor to slip in a `device`.
  Odd device names, types, unknown fields and dates, and posts from another site.
- Eight stops and kills during posts, which lost nothing that was acknowledged. A second server on the
  same folder was refused, and a linked folder worked. With each data file halved or removed, it
  either refused to start or gave the same totals.
- Data from two older builds (aa61255 and d8f2666), with a kill just after the upgrade and more posts.
  It then matched the model.
- A million players: each report took under 1.5 s, and twelve at once took 3 s. With 250 players of
  25,000 events each, the pages of stalls listed every player once.

### For the owner to decide
Each of these follows README.md or NOTES.md, but could mislead someone. The worst is first, and times
are in milliseconds.

1. **Anyone can make up an incident, and it can't be removed.** Beside 200 untroubled viewers, ten
   posts with no token gave a three-minute incident with `android` as its worst device. Whoever learns
   a player's id can also erase it: heartbeats dated 0, under its own numbers, left it no session.
   Should players need a token, or staff be able to remove one?
2. **One lost event can turn an hour of playing into a stall.** Send `play` 0, `buffer_ready` 1000,
   `buffer_empty` 10000 and `buffer_ready` 11000, then heartbeats, and `end` at 3600000. Without event
   4, the 1 s stall lasts 3,590 s and ends in leaving. The totals show one missing event, but the
   quality report has no such warning. Likewise, a lost `seek` makes its buffering a stall, and a lost
   `play` after preloading drops the whole viewing. Should time after a gap in the numbers be set apart?
3. **One misdated event loses the rest of a viewing.** With that viewer's first heartbeat dated an hour
   ahead, the hour counted as 11 s, and nothing in the totals said so. Should such events be counted?
4. **The longest waits look like the shortest, if no heartbeats come during them.** `play` 0 and
   `buffer_ready` 100000 gave one abandoned startup and one of 0 ms, which lowers the median. A 100 s
   stall that the viewer sat through gave a stall of 0 ms that ended in leaving. Is that wanted?
5. **"Ended in leaving" includes viewers whom no stall drove away.** One paused 500 ms into a stall,
   had a full buffer 500 ms later, and closed the player an hour after that. Another sent
   `buffer_empty` and `end` in the same millisecond, as a player may when the stream runs out. Both
   counted as leaving in a stall. Should they?
6. **A seek's 2 seconds can run out during a pause.** `pause` 5000, `seek` 6000, `buffer_ready` 6500,
   `play` 9000 and `buffer_empty` 9100 gave a stall, after just 100 ms of the new position. Is that
   "right after" the seek?
7. **A live curve always ends in a drop.** With 30 viewers all still watching, its last points, 10 s
   apart, read 30, 20 and 10. Nothing in the reply marks them as incomplete. Should it?
8. **The totals cover more than the broadcast.** An hour's viewing on the day before, as in a
   rehearsal, counted in full, while the curve's peak was 0. The totals ignore `from` and `device`
   without saying so. Should they keep to the broadcast's times?
