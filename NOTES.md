# Notes

## Open questions
- May a driver who reads, with a limit up to 64, be dropped if that's the only way to keep rule 17? The
  ticket wants both kept. For now rule 17 wins over one who is 64 KB behind, or whose limit was larger
  in the last ten seconds, once no driver with a large limit is left. README.md has the details.

## Rules that always hold
1. Every point of my view is in one of my cells, and no two of my cells overlap.
2. I never have more cells than I asked for.
3. A cell's count is the number of open requests inside it. A rider on a boundary is counted once.
4. My cells go to the busiest areas, once my LARGEST is met, and follow the riders as they come and go.
5. The changes that I'm sent bring my map up to date, and never repeat what I already have.
6. Once my new view is confirmed, I hear nothing more about the old one.
7. Only the dispatch system opens and closes requests, and no slow driver holds it or me up.
8. When the dispatch system is told `ok`, its event has been applied. After an error, it hasn't.
9. Once my sign-in is answered, nothing from my earlier connections changes the requests.
10. None of my cells is so small that my limit's worth of them, in a row, would fall short of my
    view's longer side.
11. When a view of mine is refused, I'm told why, and my last view stays live.
12. A `commit` closes only my own requests that I haven't opened since `sync`, and when I'm told
    `removed N`, none of those is left.
13. I'm told `status live` only while the feed is live, and never while my map still shows what came
    before the resync that made it so.
14. None of my cells is larger than my view's LARGEST, if my limit has enough cells for that.
15. The same view line and requests always give me the same cells, however I got there.
16. Once riders have left, there's room for new ones, without a restart.
17. No driver can get the dispatch system cut off, or keep it from signing in.

## Other rules
- Cells that are larger than LARGEST are split first, from the largest down. Next is any cell with room
  for the whole view in a quarter of it. After that, and to break a tie, the highest count goes first,
  then the larger cell, and then the first in reading order.
- A view whose LARGEST takes more cells than its LIMIT is confirmed, and split from the largest down
  as far as LIMIT allows.
- A cell at the view's edge is ranked by all of its riders, even those out of view.
- A split that would pass the limit, or make cells too small, is skipped, and others are still tried.
  An empty cell is only split for its size. So a driver may have fewer cells than their limit.
- With a limit below four, a view that crosses a large cell's boundary can get cells far larger than
  itself, up to the whole map.
- A driver gets at most ten updates a second, and none while over 4 KB is still on its way to them.
  So one on a slow link skips to the latest counts.
- When the broker is busy, new views and updates each get half of the drivers' time. Within each,
  drivers are served in turn, so a pan waits for one view from each driver who's ahead of it. In an
  overload it may also wait for that driver's own update.
- A connection is closed after a minute of silence before its first confirmed view, `status` or
  sign-in, or partway through a line, and after a minute of not reading what's waiting for it.
  Otherwise it may be quiet.
- A line has at most 256 bytes, and the dispatch port takes at most 256 connections.
- A public address gets 30 wrong tokens, and then one every two seconds. Past that, a token under 16
  bytes gets `error try-later`, even if it's right.
- While there's no memory for one more request, every `open` gets `error full`, even a move. A `close`
  still works. The drivers' limits play no part in that.
- Events from one connection apply in order. Between names, the last to arrive wins.
- A broker that's full of requests may refuse to raise any driver's limit past 64, even if a few
  such drivers would fit.
- A replaced connection that isn't reading keeps its place on the dispatch port until it reads its
  last replies, or until its minute is up.
- A `commit` that has begun runs to its end even if dispatch hangs up. A shutdown stops it.
- A hang-up behind unread lines may go unnoticed while that connection's `commit` runs and those lines
  are dealt with. The feed is stale within a second after that, or else within a second of the hang-up.
- A name that's already silent when its `commit` begins stays silent until that `commit` is answered.
- While drivers are waiting for their turns, a `commit` takes at most half of the broker's time.
- `status live` waits for the update that has to come before it, and so do the driver's later lines.
  `status stale` waits for no update, unless the driver is already in line for one.
- A driver is sent no status that they didn't just ask for while over 4 KB is on its way to them.
