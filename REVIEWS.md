# Reviews

## 2027-01-09, of commit 4ad76b8
I called the crate from Rust. I tried each gap that README.md and NOTES.md name, moved shifts, extreme times, roads of no length, and the large map. I also followed single trucks through the sample service, with 14 to 80 trucks. No order broke one of SPEC.md's three safety rules, and nothing panicked.

Below, times are minutes and the policy is the default. "30/40" is a road's time empty and loaded. Unless it says otherwise, a stand has 50 loads and one loader that takes 20, and the mill has one crane that takes 10. Trucks weigh 20 t and 70 t, every road bears 74 t, and shifts end at 600.

### Bugs, worst first
**1. While the yard is near `low_yard`, an empty truck is turned around again and again.**
- Input: the sample service as it is, but with 18 trucks and no incidents, for 48 hours.
- Right answer: a truck that's sent for wood gets a load without being driven to and fro, above all when the mill is about to run out.
- What it did: truck 6 reaches stand 11 at 1498, where it was to load at 1515. It's sent away, called back from the next junction, sent away, called back, and sent away a third time. It's loaded at 1632, at stand 14. The run has 49 diversions, against 5 if the yard never counts as low, and none if it always does.
- A small case: young wood is 20/27 from the mill. Mature wood lies the other way, over eight roads of 15/20. The recipe is half of each, and one truck starts at the mill, its home, with a shift until 720. The yard has only young wood, and is reported every 30 minutes, at 510 t and 490 t by turns. The truck drives two roads out and two back, seven times, and is first loaded at 440. Either stand would have loaded it by 120.

**2. A truck that has to wait is shuttled between two stands, though nothing has changed.**
- Input: two stands of one age are each 30/40 from the mill, and 20/30 from each other. The yard has 3,000 t. At 0, both loaders are reported `DownUntil` 240. One truck, whose home is the mill, asks at the first stand at 0, and then at each junction, on time.
- Right answer: it stays, and loads at 240. Driving gets it no load sooner, and frees no loader for anyone.
- What it did: it's sent to the other stand 12 times running, which is four hours of empty driving. Every one of those orders has it load at 240.
- Plain queues do the like. With both loaders working, let 12 trucks ask at 0, at the two stands by turns. The last ten are all sent to swap stands, and each loads just when it would have by staying.

**3. One warning makes the fleet's new orders take five minutes.**
- Input: `large_region()` of hosts/rust/tests/calls.rs, but with 100 loads at each stand. As there, 500 trucks get orders at 0. Warn that road 0, from the mill to the depot, closes at 60. There's another way round. Then ask again for each truck that's named.
- Right answer: seconds, since those trucks are to be called at once. If the same road is reported closed, an order takes 6 ms.
- What it did: 499 trucks are named, and their orders take 296 s. That's 0.6 s each, and later orders are as slow while the warning stands. README.md gives 0.1 s with warnings on a tenth of the roads, and 0.5 s at worst. With 3 loads at each stand, as in the timing test, an order here takes 0.15 s.

### Gaps for the owner to decide
README.md or NOTES.md allows each of these, but each could hurt. The map is TICKET.md's: the town, which is home, is 10/10 from the mill, and a stand is 30/40 from it.

**Moving a shift's end**
- *An earlier end can cancel a trip that still fits.* B and then A ask at the mill at 0, so A is to be home at 130. B's shift is ended, so A would now be home at 110. Moving A's end to 120 withdraws its order. At the stand at 30 it lacks the margin, and is sent home empty. If it asks just before the move, it keeps the trip. The ticket says that it keeps its order. This bears on the open question in NOTES.md.
- *A mistyped end can't be undone.* A is fetching the last load. Its end is moved to 70, and at once to 700. B asks at 1 and gets the load, so A arrives to `NoWood`.
- *Staying on can cost a place in a queue at the next request.* Add a stand 120/150 from the mill, of an age that the yard's 3,000 t lack. Shifts end at 200, and A is second at the near loader. It asks at 21, when its turn is overdue, and loads at 21. If its end was moved to 400, it's sent from the head of the queue to load at 171. The ticket's "must hold" can be read to forbid that.
- *A truck under the loader is forgotten if its shift is cut short.* A is loading from 0 to 20, and its end is moved to 70. B asks there at 5, and is told that it loads at 5.

**Drivers who are stranded or sent home**
- *One distant stand sends idle trucks home.* The loader goes `Down` at 0 with a truck at its gate, which waits with `NoLoader`. Add a stand that's too far for the shift, at 270/340, and the truck is sent home at once, with ten hours left. There it waits with `NoTime`, which hides the breakdown.
- *A repair that's a minute overdue turns the queue away.* A truck waits for a repair that's due at 10, and asks at 11. It's sent to a stand 150 minutes off.
- *A closed road to the town stops all work.* A loaded truck at the mill's idle crane waits with `NoWayHome`, and isn't unloaded.
- *A truck that's loaded to 74.1 t is stranded.* It waits at the stand with `NoWayHome`, even after its shift. No call takes wood off it short of reporting it unloaded at the mill.
- *A truck that runs 16 minutes late is cut off.* The stand's road is to close at 105. A is loaded at 66 instead of 50, and waits with `NoWayHome`.
- *A loaded truck that's cut off from the mill, but not from home,* waits at the stand from 0 to 560 before it goes home.
- *A warning outlasts a reopening.* The stand's road is reported closed and then open, and trucks still wait with `NoRoad`.

**Trips that are lost**
- *A newcomer takes an earlier truck's turn.* A's shift ends at 125, and it sets out at 0. B asks at the stand at 29, so A arrives at 30 and is sent home empty.
- *An overdue truck holds the mill.* A was due at the stand at 30, and hasn't come. B is loaded at 51, with a shift until 115. It's sent home with its load, for a turn at the crane that A can't reach in time.
- *So does a misdated one.* The town's road bears 30 t, and loaded A asks at the mill with the time 1480. B asks there at 40, and is sent home.
- *A restart forgets that a trip is under way.* A's shift ends at 125, and it reaches the stand at 35. It keeps its trip, but after a restart it needs the margin again, and goes home empty.
- *An age class can run out unseen.* The yard has 3,000 t of one age and none of the other, which is 190/250 away. A truck with a 12-hour shift fetches the surplus age.
