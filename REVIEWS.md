# Reviews

## 2027-01-08, at 4140419: no bug found

Tried on the built server:
- 150 random nights, with 3,228 players whose events were shuffled, repeated, missing, misdated or
  given one number twice, from 12 callers at once. The totals, curves, quality reports (401 incidents)
  and paged stalls all matched a separately written model, over random ranges, steps and devices.
- Each report as a stranger, an editor and an engineer, and ways for an editor to slip in a `device`.
  Odd device names, types, unknown fields and dates, and posts from another site.
- Eight stops and kills during posts, which lost nothing that was acknowledged. A second server on the
  same folder was refused, and a linked folder worked. With each data file halved or removed, it
  either refused to start or gave the same totals.
- Data from two older builds (aa61255 and d8f2666), with a kill just after the upgrade and more posts.
  It then matched the model.
- A million players: each report took under 1.5 s, and twelve at once took 3 s. With 250 players of
  25,000 events each, the pages of stalls listed every player once.

### For the owner to decide
Each of these follows README.md or NOTES.md, but could mislead someone. The worst is first, and times
are in milliseconds.

1. **Anyone can make up an incident, and it can't be removed.** Beside 200 untroubled viewers, ten
   posts with no token gave a three-minute incident with `android` as its worst device. Whoever learns
   a player's id can also erase it: heartbeats dated 0, under its own numbers, left it no session.
   Should players need a token, or staff be able to remove one?
2. **One lost event can turn an hour of playing into a stall.** Send `play` 0, `buffer_ready` 1000,
   `buffer_empty` 10000 and `buffer_ready` 11000, then heartbeats, and `end` at 3600000. Without event
   4, the 1 s stall lasts 3,590 s and ends in leaving. The totals show one missing event, but the
   quality report has no such warning. Likewise, a lost `seek` makes its buffering a stall, and a lost
   `play` after preloading drops the whole viewing. Should time after a gap in the numbers be set apart?
3. **One misdated event loses the rest of a viewing.** With that viewer's first heartbeat dated an hour
   ahead, the hour counted as 11 s, and nothing in the totals said so. Should such events be counted?
4. **The longest waits look like the shortest, if no heartbeats come during them.** `play` 0 and
   `buffer_ready` 100000 gave one abandoned startup and one of 0 ms, which lowers the median. A 100 s
   stall that the viewer sat through gave a stall of 0 ms that ended in leaving. Is that wanted?
5. **"Ended in leaving" includes viewers whom no stall drove away.** One paused 500 ms into a stall,
   had a full buffer 500 ms later, and closed the player an hour after that. Another sent
   `buffer_empty` and `end` in the same millisecond, as a player may when the stream runs out. Both
   counted as leaving in a stall. Should they?
6. **A seek's 2 seconds can run out during a pause.** `pause` 5000, `seek` 6000, `buffer_ready` 6500,
   `play` 9000 and `buffer_empty` 9100 gave a stall, after just 100 ms of the new position. Is that
   "right after" the seek?
7. **A live curve always ends in a drop.** With 30 viewers all still watching, its last points, 10 s
   apart, read 30, 20 and 10. Nothing in the reply marks them as incomplete. Should it?
8. **The totals cover more than the broadcast.** An hour's viewing on the day before, as in a
   rehearsal, counted in full, while the curve's peak was 0. The totals ignore `from` and `device`
   without saying so. Should they keep to the broadcast's times?

## 2027-01-08, at 2898d43: no bug found

This looked where the review above didn't. Tried on the built server:
- A live night of 60,000 players and 1.2 million posts, out of order, with 512 MB of memory. Meanwhile,
  540 reports each took under 1 s, and other readers hung up early. The totals came out exact.
- Eight reports at once on two million players, with 1 GB. Those that didn't fit got 507, and no post
  failed. A device's curve was no slower than the whole.
- A changed byte at 22 places in the data files: it refused to start, gave 500 or gave the same reports.
  With the folder removed or replaced while in use, or files that couldn't grow, posts were refused.
  Unless the folder was removed, it still had every player that it had acknowledged.
- What a browser sends: preflights, beacons, cookies and the site's own token. The headers let another
  site's page read a 400, 404, 413 or 429. Also odd JSON, UUIDs in capitals and token settings.
- Time zones, years 0 and 9999, a leap second, broadcasts whose ids begin alike, wrong cursors, and 510
  players with 12,499 stalls each.
- About 25 viewings and outages made by hand, where a seek, a pause, a silence and a startup meet.

### For the owner to decide
As above, each of these follows README.md or NOTES.md, the worst is first, and times are in milliseconds.

1. **An outage can give no incident and a `stall_ppm` of 0.** Should these count?
   - 200 viewers sent `buffer_empty` at 50000, and were never heard again, as when a network goes down.
     All 200 ended in leaving, but their stalls took no time, so no point was bad.
   - Beside 100 untroubled viewers, 200 on `android` waited five minutes for a first frame that never
     came. They showed as abandoned and as starting time, but the p95 wait was 1 s, and the curve had 300.
2. **One stranger can put a broadcast's quality report out of use for good.** One address, within its
   limits, posted three million players in 11 minutes, each with one `play` and a device name of its
   own. The report then got 507, "ask for less at a time", even for one minute with `limit=1`. With
   `device`, it still worked. With 1 GB of memory and eight reports at once, two million stopped
   `/devices` too. Should a broadcast have a limit on device names?
3. **A freeze that begins just after a seek is never a stall, however long it lasts.** `seek` 10000,
   `buffer_ready` 10500, `buffer_empty` 12000, heartbeats and `end` 200000 gave 188 s of seeking, and
   nobody who left in a stall. A seek to where the viewer left off, before the first frame, does the
   same. Should the excuse run out?
4. **One stall can end in leaving several times.** `buffer_empty` 5000, heartbeats at 125000, 245000 and
   365000, as from a device that wakes every two minutes, and `buffer_ready` 370000 gave four stalls.
   Three ended in leaving, though the viewer stayed. Likewise, `play` 0, `heartbeat` 30000, and `pause`
   and `end` at 200000 gave two abandoned startups. Should a wait that crosses a silence count once?
5. **`worst_device` can name the most popular device, and not the broken one.** 500 `tv` viewers stalled
   for 1.5 s each, and 12 on `android` for 59 s of their 60. The incident named `tv`, at 25,000 ppm,
   though `android` was at 983,333. Should it go by the share of time?
6. **A player that keeps its id across a reload loses events, with no sign.** After three events, it
   numbered from 1 again. Its second `play`, its 5 s startup and a 40 s stall that it left in were all
   acknowledged and dropped, and the totals showed 89 s of playing and no missing events. Should events
   that lose their number to a different one be counted?
7. **Dates in seconds are accepted, as 1970.** A 10 s stall then added 10 ms to the totals, and its
   viewer wasn't on the curve. Should an event from years before the broadcast be refused?
