# Notes

## Rules that always hold
1. Every point of my view is in one of my cells, and no two of my cells overlap.
2. I never have more cells than I asked for.
3. A cell's count is the number of open requests inside it. A rider on a boundary is counted once.
4. None of my cells is larger than my view's LARGEST, if my limit has enough cells for that. The rest
   go to the busiest areas, and follow the riders as they come and go.
5. None of my cells is so small that my limit's worth of them, in a row, would fall short of my
   view's longer side.
6. The same view line and requests always give me the same cells, however I got there.
7. The changes that I'm sent bring my map up to date, and never repeat what I already have.
8. Once my new view is confirmed, I hear nothing more about the old one. If it's refused, I'm told
   why, and my last view stays in force.
9. I'm told `status live` only while the feed is live, and never while my map still shows what came
   before the resync that made it so.
10. No driver can open or close a request, get the dispatch system cut off, or keep it from signing
    in, and no slow driver holds it or me up. When memory is short, the dispatch system comes first.
11. When the dispatch system is told `ok`, its event has been applied. After an error, it hasn't.
12. Once my sign-in is answered, nothing from my earlier connections changes the requests.
13. A `commit` closes only my own requests that I haven't opened since `sync`, and when I'm told
    `removed N`, none of those is left.
14. Once riders have left, there's room for new ones, without a restart.

## Other rules

### Choosing cells
- After the cells that are larger than LARGEST, any cell with room for the whole view in a quarter of
  it is split next. After that, and to break a tie, the highest count goes first, then the larger
  cell, and then the first in reading order.
- A cell at the view's edge is ranked by all of its riders, even those out of view.
- A split that would pass the limit, or make cells too small, is skipped, and others are still tried.
  An empty cell is only split for its size. So a driver may have fewer cells than their limit.
- With a limit below four, a view that crosses a large cell's boundary can get cells far larger than
  itself, up to the whole map.

### Slow drivers and a busy broker
- While over 4 KB is still on its way to a driver, they get no update, and no status that they didn't
  just ask for. So one on a slow link skips to the latest counts.
- When the broker is busy, new views and updates each get half of the drivers' time. Within each,
  drivers are served in turn, so a pan waits for one view from each driver who's ahead of it.
- While drivers are waiting for their turns, a `commit` takes at most half of the broker's time.
- While `status live` waits for the update that has to come before it, so do the driver's later lines.
  `status stale` waits for no update, unless the driver is already queued for one.

### Connections
- A connection is closed after a minute of silence before its first confirmed view, `status` or
  sign-in, or partway through a line. Otherwise it may be quiet.
- A connection that has stopped reading is closed once the broker has waited a minute to send it
  something more. With nothing more due, it stays connected.
- A line has at most 256 bytes, and the dispatch port takes at most 256 connections.
- A public address gets 30 wrong tokens, and then one every two seconds. Past that, a token under 16
  bytes gets `error try-later`, even if it's right.
- A replaced connection that isn't reading keeps its place on the dispatch port until it reads its
  last replies, or until its minute is up.

### Events
- Events from one connection apply in order. Between names, the last to arrive wins.
- While there's no memory for one more request, every `open` gets `error full`, even a move.
- A `commit` that has begun runs to its end even if dispatch hangs up. A shutdown stops it.
