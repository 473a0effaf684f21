# Reviews

## 2027-01-09, of 993cbaf
No wrong route, wrong failure or panic was found. There's one minor bug, and one question for the owner.

### What was tried
All of it was run from a separate program that adds the package with `stet add`.
- 20,000 drawn lists of up to 12 stops, through all four calls, told down, up and nothing, and
  `fewest_late` at five limits. They had many ties, shared positions, weights of 0 and deadlines before
  time 0. A quarter were stretched to the edge of `TooLarge` or just past it, and most of those moved
  to either end of the Ints. All 480,000 answers agreed with a separate model that tries every order
  (above 6 stops, every order that grows outward). A direction or a higher limit never caused giving up.
- 36 lists of a million stops: sorted, reversed, all at one place, lopsided, with a far outlier, and
  built to be hard for the search. The slowest call took 1.8 s, and the program peaked near 450 MB.
- 864 lists of 500 stops, with different spreads of positions, weights and deadlines, and limits on
  effort of up to 300,000,000. Time and memory kept to what README.md says for each million of effort.
- README.md's examples, its checks on weights and limits, its advice on panics, and the demo.

### Bugs
**1. Minor: a program that follows README.md's advice on panics can't be released.** README.md says
"To rely on the calls not panicking, write `claim never panics` on your function that makes them."
Run `stet new app tool`, add the package there as `me/linestops`, remove the starter's sample files,
and make this src/main.stet:

    import me/linestops { Stop }

    pub fn go(stops: [Stop], start: Int) -> Int {
      claim never panics

      plan = linestops.sweep(stops, start) catch _ { return 0 }
      plan.distance
    }

    fn main() { Console.print("{go([], Env.args().size)}") }

- The right answer: the claim is proved, as README.md promises. The owner accepted that the calls are
  refused under `must not panic` because this advice was enough (the ticket in 6868aef).
- What happened: `stet prove`, `stet prove --thorough` and `stet release` all say "it may panic", and
  name track.stet:73 (`stops[index]`) and track.stet:91 (`trips += …`). The release isn't built.
  Running `stet prove deps` first passes, and doesn't help. `stet prove` refuses the claim for each of
  the other three calls too. With `waiting_saved()` or `extra_distance()` on the returned Plan, it also
  names their subtractions.
- The same file is proved if it's put in the package's own demo/ folder. It's also refused with the
  package as of f4a21bb, which added the advice, so the last ticket didn't cause it. No call was seen
  to panic.

### For the owner to decide
**Should `fewest_late` answer 500 stops whose heavy ones cluster near the start?** That's how an aisle
looks if its fast movers are kept by the depot. README.md's table says that 500 stops over 100,000
units, with a deadline on a quarter, typically take little effort, and that the default limit is reached
at around 2,000. No evenly spread list of 500 gave up. But 42 of the 216 lists with one clustered
spread gave up, all of them with the heavier stops near the start. Giving up is allowed and is reported,
so this isn't counted as a bug.

For example, start from 0. For i from 0 to 499, let x be 1 + (i + 1)² / 5, rounding down. Stop i is at x
if i is even, and otherwise at -x. It weighs 1 + 100,000 / (x + 100), rounding down, and is due at 5x if
i is a multiple of 4.
- With the default limit, the call gives up after half a second, with either direction or none.
- With a limit of 100,000,000, it takes a second, and returns a route with nobody late that waits 264,272,963.
- Falling back on `meet_deadlines`, as README.md suggests, waits 1,709,161,355, over six times as much.

A single deadline can be enough to give up, too. From 0, take stops at -1, 2, -3, 4 and so on to 8,000,
which all weigh 1, with only the one at 2 due, at time 2. The call gives up, though the upward sweep is on
time and is the best route, and it does so even when it's told up.

## 2027-01-09, of aae324a
The code is the same as in the review above, so this one looked where that one didn't. No new bug was
found. Bug 1 above is still open, and there's one more question for the owner.

### What was tried
All of it was run from separate projects that add the package.
- 7,550 lists of 13 to 4,097 stops, through all four calls, told down, up and nothing, some in a release
  build. Their deadlines came from a planted route: met exactly, missed by 1, or scattered around it.
  Many had uneven numbers close to `TooLarge`, or lay at either end of the Ints. Every route was replayed,
  and every answer agreed with a separate model. For `fewest_late` that model is exact up to 90 stops.
  On the 550 longer lists, its route was only checked to be no worse than the sweep or the least-waiting
  route, and to be on time just when some order is.
- 840 more such lists through a second package that wraps this one, built for JavaScript and for
  WebAssembly. Both agreed with the model.
- The package before the last ticket (2f1faa1) against today's, with no direction, on 30,000 lists full
  of ties. All 240,000 answers were identical, including the 30,210 that gave up at a low limit. On a
  million stops, the best time of each call was within 2% of what it was.
- Lists whose partial routes grow exponentially, since each position is twice as far out and half as
  heavy as the one before. One of 34 stops is answered, and one of 36 gives up in a quarter of a second.
  At limits of up to 270,000,000, time and memory kept to what README.md says.
- A million stops in orders that are hard to sort, crowded onto a few positions, or nearly all on one
  side. The slowest call took 2.1 s, and the program peaked near 440 MB.
- Stops read from JSON, where a negative weight is refused, and a Plan written to JSON and read back.
  Also 32 calls from concurrent tasks, a call in a `const`, and `stet release` and `stet publish` of the package.

### More on bug 1
It still happens as described, and `must only panic explicitly` in the caller doesn't help. Other claims
do carry over: a caller proved that `fewest_late` ends, that `meet_deadlines` leaves nobody late, and
that `least_waiting`'s `extra_distance()` isn't negative when it's given no direction.

`stet publish DIR 1.0` passes, but says that programs which trust the package will have to prove the
claims that they rely on. It gives six `malformed-claim` errors, for clauses that use terms from proofs/:
deadlines.stet:35 and :142, lateness.stet:37 and :133, track.stet:195 and waiting.stet:186. Whether
that has to do with bug 1 wasn't established.

### For the owner to decide
**Should README.md warn that rounding positions can hide late stops?** After `GaveUp`, it suggests
"Round the positions so that there are fewer different ones". The Plan is then exact for the rounded
list, so this isn't counted as a bug, but its `late()` can be empty while real deadlines are missed.

Take the 500 clustered stops of the review above, which can all be on time. Round each position to the
nearest 100, with halves going away from 0, and keep the deadlines.
- `fewest_late` answers, and says that nobody is late. Served in that order at their real positions,
  7 stops are late. Rounding to the nearest 10 makes 2 late, and to the nearest 1,000 makes 47 late,
  and `late()` is empty each time.
- Rounding every position away from the start erred the safe way on this list. At 100, the Plan lists
  3 stops as late, and none really is.
