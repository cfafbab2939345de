# Reviews

## 2027-01-07, of 2dd1eb3

### Bugs, worst first

**1. A broker whose memory has once been full stays full until every last request is closed.**
- Input: with `STET_MEMORY=180M`, send `open rI X Y` for I = 0, 1, 2… until `error full`, where X is
  I × 7,368,787 and Y is I × I × 104,729, both modulo 2^24. About 128,500 fit. Close all but `r0`, so
  that the whole map counts 1. Then send `open ann 3 3`.
- Right answer: `ok`. README.md says that requests may take 70% of the memory, and only one is open.
- What it did: `error full`, even after a quiet minute. A resync that lists just `r0` gets `error full`
  and then `error incomplete`, so the feed stays stale. A driver's `view 1 0 0 16 16 65` gets
  `refused 1 full`, though README.md's sum comes to about 4 MB. Only closing `r0` too ends it. So after
  one peak, no new rider is shown until the map has been emptied or the broker restarted.
- An empty listing doesn't help if another name has a request. With one of `east` open, `hq` filled the
  broker, and `sync` and `commit` got `removed 128493`. Both names' opens still got `error full`.
- It's the same at 64M and 512M. At 64M, a peak that stopped 200 short of `error full` also left that
  view refused, with one request open.

**2. Drivers can be told `status live` after dispatch has hung up during a `commit`.** This is minor.
- Input: `hq` opens 500,000 requests, and a driver sends `status`. `hq` sends `sync`, then `commit` with
  30,000 opens pipelined behind it, and closes its socket.
- Right answer: stale from then on. NOTES.md says that "the name is out of step from the hang-up".
- What it did: a stale feed turned live for 10 to 20 ms when the `commit` ended, 2 to 4 seconds after
  the hang-up, in 3 runs of 3. A live feed stayed live for those seconds, in 2 runs of 3.
- With up to 4,000 opens behind the `commit`, it was right. The owner may prefer to call this a limit.

### For the owner to decide
Each of these was seen, and all but the first and last are in README.md or NOTES.md.
- At `STET_MEMORY=180M`, the 91st driver gets `error too-many-connections`, even with no requests and
  whatever the drivers' limits are. That's one driver for each 2 MB, and README.md doesn't say so.
  Someone who sizes a broker by its Memory section would expect thousands of 64-cell drivers to fit.
- Drivers with large limits are reset with no message if requests then fill the memory. At 180M, that
  was 81 of 87 drivers with 4,096 cells and a LARGEST of 1. Those with 64 cells carried on.
- `view 1 0 0 16 16 4 1` is confirmed with cells of side 8, and the driver isn't told (NOTES.md asks).
- Below a limit of four, a tiny view can get the whole map as its one cell, whatever its LARGEST:
  `view 1 8388607 8388607 8388609 8388609 3 1` gets `0/0/0`.
- An `auth` that arrives late on an abandoned connection replaces the working one, makes the feed
  stale, and has the events behind it applied.
- A driver who never read the batch for `view 1 0 0 64 64 4096 1`, in an area where nothing changed,
  was still connected after 80 seconds. NOTES.md gives a minute. They were dropped if an update or a
  status was due, and otherwise cost no more than a quiet driver.

### Tried, with nothing wrong
- 6,000 random pans and 240 updates against a separate model, with and without LARGEST, at the map's
  corners and middle, and on strips. README.md's sum for choosing LIMIT was always enough.
- Odd numbers and white space, IDs that aren't ASCII, long lines, lines cut short, and half-closes.
- A million requests with IDs of about 64 bytes, and commits of all or half of them, beside another
  name's. Each took 5 to 9 seconds, and no pan waited over 21 ms.
- Up to 300 drivers flooding `status`, bad views or the largest views. An `ok` took 3 ms at most.
- Filling and emptying the broker three times at 16M to 256M, and panning at 64 cells while it's full.
- Silent, quiet and stalled drivers while the status kept changing, and a shutdown.

### What's called proved
Four slips, made together in a scratch copy, left all 173 claims proved. The tests caught each one.
README.md now lists these under what's only tested.
- Every name gets the same owner number, so that a `commit` closes other names' requests.
- An event that was applied is answered `error off-the-map`.
- The resync that made the feed live is forgotten, so that `status live` doesn't wait for its batch.
- `bad-limit` and `bad-largest` are swapped.

## 2027-01-07, a second review, of e9a98a6

The code is the same as in the review above, so its two bugs still stand. This one looked elsewhere.

### Bugs, worst first

**3. When memory fills, drivers who have stopped reading get dispatch cut off, and lock it out for
nearly a minute.**
- Input: with `STET_MEMORY=128M`, `hq` signs in, and one driver sends `view 1 0 0 16 16 4`. Then 60
  more each send `view I L 16000000 R 16000064 4096 1` for I = 0 to 3, where L is 16,000,000 + 64 × I
  and R is L + 64. Each reads the batch for view 0, and nothing more. Two seconds later `hq` opens
  requests as in bug 1, one at a time, until one doesn't get `ok`. It then signs in again.
- Right answer: `error full` after 80,763 opens, `ready` at once, and `ok` for every `close`. That's
  what happens if the same drivers read. Rule 7 in NOTES.md says that no slow driver holds up dispatch
  or another driver. README.md says that a broker that's out of memory "still takes every `close`",
  and only warns of resets for drivers with large limits.
- What it did, in 3 runs of 3: it reset dispatch with no message after 80,762 `ok`s, and reset its
  next connection too. The one after that waited 54 to 56 seconds for `ready`, until the stalled
  drivers' minute was up. So for that long no request could be opened, moved or closed.
- Other runs, at 128M to 1G, went differently. In some, a driver with a limit of 1, who read
  everything, was reset at a pan, and a new driver was reset too. In others dispatch could sign in, but
  was reset after 630 to 754 of 10,000 pipelined closes, again and again for that minute.
- With as many such drivers as were let in, each 40 pans behind, and events pipelined, dispatch was
  reset at all 17 sizes that were tried, from 16M to 512M. So it was at 1G, with 500 drivers. At 128M,
  two unread pans each were enough. One each wasn't, and nor were 40 drivers.

### For the owner to decide
- Riders who are out of view can take all of a driver's spare cells. NOTES.md gives the rule, but not
  how far it can go. For each N from 0 to 1,023, open three requests at (1030, N) and three at
  (N, 1030). Open 50 more at (100, 100) to (149, 100). `view 1 0 0 1024 1024 64` shows those 50 in cells
  of side 16. `view 1 0 0 1025 1025 64` shows them as one cell, `14/0/0=50`, which is nearly the whole
  screen. Its other 63 cells go to a strip one point wide, where no rider is in view.
- The broker starts without a warning on a token that can never sign in, such as one of 256 bytes or
  one with a space inside it. Its `auth` gets `error bad-command`. A token of 251 bytes works.

### Tried, with nothing wrong
- A new sign-in, a bad line and a long line in the middle of 900,000 pipelined opens. The `ok`s matched
  the count, and the last error arrived. After a shutdown there, so did `error shutting-down`.
- 5 million pipelined moves, and 800,000 riders coming and going at a steady count, up to 93% of full.
- 800,000 pans to new places, 24,000 drivers who hung up or reset just after sending a view, and 20,000
  sign-ins. None leaked memory, a turn or a place.
- Filling and emptying the broker at 14 sizes from 16M to 128M, with riders spread out, in one city
  and at one point. Stalled drivers did no harm if they came after the requests.
- Up to 8,000 drivers of 64 cells, and 3,000 of 4,096, while events flowed. All got equal shares of
  updates, no pan took over 2 seconds, and statuses were at most 7.2 seconds apart.
- Commits at a million requests that keep the first, the last or every other one, a commit during
  another name's resyncs, and a listing of 900,000 with 1,000 drivers watching.
- Signing in while 300 strangers held the dispatch port, and with only 256 file descriptors.
- Streams that always stop partway through a line, drivers who read 500 bytes a second, and IDs such as
  `sync` and `HTTP/1.1`.
