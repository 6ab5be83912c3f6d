# Reviews

## 2027-01-09, of commit 4ad76b8
I called the crate from Rust. I tried each gap that README.md and NOTES.md name, moved shifts, extreme times, roads of no length, and the large map. I also followed single trucks through the sample service, with 14 to 80 trucks. No order broke one of SPEC.md's three safety rules, and nothing panicked.

Below, times are minutes and the policy is the default. "30/40" is a road's time empty and loaded. Unless it says otherwise, a stand has 50 loads and one loader that takes 20, and the mill has one crane that takes 10. Trucks weigh 20 t and 70 t, every road bears 74 t, and shifts end at 600.

### Bugs, worst first
**1. While the yard is near `low_yard`, an empty truck is turned around again and again.**
- Input: the sample service as it is, but with 18 trucks and no incidents, for 48 hours.
- Right answer: a truck that's sent for wood gets a load without being driven to and fro, above all when the mill is about to run out.
- What it did: truck 6 reaches stand 11 at 1498, where it was to load at 1515. It's sent away, called back from the next junction, sent away, called back, and sent away a third time. It's loaded at 1632, at stand 14. The run has 49 diversions, against 5 if the yard never counts as low, and none if it always does.
- A small case: young wood is 20/27 from the mill. Mature wood lies the other way, over eight roads of 15/20. The recipe is half of each, and one truck starts at the mill, its home, with a shift until 720. The yard has only young wood, and is reported every 30 minutes, at 510 t and 490 t by turns. The truck drives two roads out and two back, seven times, and is first loaded at 440. Either stand would have loaded it by 120.

**2. A truck that has to wait is shuttled between two stands, though nothing has changed.**
- Input: two stands of one age are each 30/40 from the mill, and 20/30 from each other. The yard has 3,000 t. At 0, both loaders are reported `DownUntil` 240. One truck, whose home is the mill, asks at the first stand at 0, and then at each junction, on time.
- Right answer: it stays, and loads at 240. Driving gets it no load sooner, and frees no loader for anyone.
- What it did: it's sent to the other stand 12 times running, which is four hours of empty driving. Every one of those orders has it load at 240.
- Plain queues do the like. With both loaders working, let 12 trucks ask at 0, at the two stands by turns. The last ten are all sent to swap stands, and each loads just when it would have by staying.

**3. One warning makes the fleet's new orders take five minutes.**
- Input: `large_region()` of hosts/rust/tests/calls.rs, but with 100 loads at each stand. As there, 500 trucks get orders at 0. Warn that road 0, from the mill to the depot, closes at 60. There's another way round. Then ask again for each truck that's named.
- Right answer: seconds, since those trucks are to be called at once. If the same road is reported closed, an order takes 6 ms.
- What it did: 499 trucks are named, and their orders take 296 s. That's 0.6 s each, and later orders are as slow while the warning stands. README.md gives 0.1 s with warnings on a tenth of the roads, and 0.5 s at worst. With 3 loads at each stand, as in the timing test, an order here takes 0.15 s.

### Gaps for the owner to decide
README.md or NOTES.md allows each of these, but each could hurt. The map is TICKET.md's: the town, which is home, is 10/10 from the mill, and a stand is 30/40 from it.

**Moving a shift's end**
- *An earlier end can cancel a trip that still fits.* B and then A ask at the mill at 0, so A is to be home at 130. B's shift is ended, so A would now be home at 110. Moving A's end to 120 withdraws its order. At the stand at 30 it lacks the margin, and is sent home empty. If it asks just before the move, it keeps the trip. The ticket says that it keeps its order. This bears on the open question in NOTES.md.
- *A mistyped end can't be undone.* A is fetching the last load. Its end is moved to 70, and at once to 700. B asks at 1 and gets the load, so A arrives to `NoWood`.
- *Staying on can cost a place in a queue at the next request.* Add a stand 120/150 from the mill, of an age that the yard's 3,000 t lack. Shifts end at 200, and A is second at the near loader. It asks at 21, when its turn is overdue, and loads at 21. If its end was moved to 400, it's sent from the head of the queue to load at 171. The ticket's "must hold" can be read to forbid that.
- *A truck under the loader is forgotten if its shift is cut short.* A is loading from 0 to 20, and its end is moved to 70. B asks there at 5, and is told that it loads at 5.

**Drivers who are stranded or sent home**
- *One distant stand sends idle trucks home.* The loader goes `Down` at 0 with a truck at its gate, which waits with `NoLoader`. Add a stand that's too far for the shift, at 270/340, and the truck is sent home at once, with ten hours left. There it waits with `NoTime`, which hides the breakdown.
- *A repair that's a minute overdue turns the queue away.* A truck waits for a repair that's due at 10, and asks at 11. It's sent to a stand 150 minutes off.
- *A closed road to the town stops all work.* A loaded truck at the mill's idle crane waits with `NoWayHome`, and isn't unloaded.
- *A truck that's loaded to 74.1 t is stranded.* It waits at the stand with `NoWayHome`, even after its shift. No call takes wood off it short of reporting it unloaded at the mill.
- *A truck that runs 16 minutes late is cut off.* The stand's road is to close at 105. A is loaded at 66 instead of 50, and waits with `NoWayHome`.
- *A loaded truck that's cut off from the mill, but not from home,* waits at the stand from 0 to 560 before it goes home.
- *A warning outlasts a reopening.* The stand's road is reported closed and then open, and trucks still wait with `NoRoad`.

**Trips that are lost**
- *A newcomer takes an earlier truck's turn.* A's shift ends at 125, and it sets out at 0. B asks at the stand at 29, so A arrives at 30 and is sent home empty.
- *An overdue truck holds the mill.* A was due at the stand at 30, and hasn't come. B is loaded at 51, with a shift until 115. It's sent home with its load, for a turn at the crane that A can't reach in time.
- *So does a misdated one.* The town's road bears 30 t, and loaded A asks at the mill with the time 1480. B asks there at 40, and is sent home.
- *A restart forgets that a trip is under way.* A's shift ends at 125, and it reaches the stand at 35. It keeps its trip, but after a restart it needs the margin again, and goes home empty.
- *An age class can run out unseen.* The yard has 3,000 t of one age and none of the other, which is 190/250 away. A truck with a 12-hour shift fetches the surplus age.

## 2027-01-09, of commit 03daaf1
This second review looked where the first didn't: ties on the road, uneven recipes, wood that can't reach the mill, reports that are repeated or out of order, and the crate itself. I called it from Rust. The bugs above are still open, and the times, trucks and TICKET.md's map are as described there.

I also ran 2,000 random regions for 33 hours each, with every truck and machine on time, and with warnings in half of them. No stand ran short of a promised load, and every turn that was predicted at a gate was exact. The crate stood up to extreme ids and policies, eight threads, 100,000 junctions, 5,000 trucks and 255 cranes. Its memory didn't grow over 1.5 million orders. No order broke the sample service's checks of SPEC.md's safety rules, and nothing panicked.

### Bugs, worst first
**4. An age class with a small share runs out, though it's well within `mix_time_limit`.**
- Input: the sample service with 28 trucks and no incidents, for 48 hours. Use `with_distant(AgeClass(9), 90)` of hosts/rust/tests/two_days.rs, with 3,000 loads at each stand, and a recipe of 45, 45 and 10.
- Right answer: about a tenth of the loads are 9-year wood, since SPEC.md has the mix balanced, and the fleet has time to spare. With `mix_time_per_point` at 200, the same trucks never leave the mill short.
- What it did: 17 of 437 loads are 9-year wood. The mill lacks an age for 1,216 minutes, while the yard fills with the others. README.md's only advice is to raise `mix_time_limit`, and at 100,000 the figures are just the same.
- A small case: the recipe is 50, 45 and 5, and the yard has 1,575 t, 1,425 t and none. The first two ages are 30/40 from the mill, and the third is 100/130. A truck at the mill fetches the first age, with either limit. The trip for the missing age is 160 minutes longer, where README.md speaks of nearly 6 hours.

**5. Of trucks that travel together, each is told at a junction that it's last, so the leader is sent home.**
- Input: put a junction halfway to the stand, 15/20 from each end. A's shift ends at 125. A and then B ask at the mill at 0, and A is to load at 30. A asks at the halfway junction at 15, on time and before B.
- Right answer: A keeps its trip, and is home at 110. Nothing has changed, and NOTES.md puts the truck that asks first ahead. That's what happens on the same road without the junction.
- What it did: A is sent home empty. So it is if it just repeats its request at the mill at 0, after B's.
- With five trucks and long shifts, all five are told at the junction that they load from 110 to 130, at the one loader. At the gate they get 30, 50, 70, 90 and 110 again. Two loaded trucks bound for the mill do the like.
- It doesn't take an exact tie. Let B set out at 1, and both run two minutes late. A asks at the junction at 17, which B hasn't reached, and is sent home. It would have been first at the loader, and home at 112.

**6. Loads that are cut off by a closed road keep the other trucks from fetching that age.**
- Input: the recipe is 80 young and 20 mature. One young stand and two mature ones are each 30/40 from the mill, by their own roads. Six trucks are loaded at one mature stand, and its road closes, so they ask and wait with `NoWayHome`. A seventh truck asks at the mill, and again after each delivery. Each time, the yard has just been reported to have 1,000 t of young wood and no mature.
- Right answer: it fetches from the open mature stand, as it does without the six. The mill has none of that age, it's no further off, and the library knows that their loads can't come.
- What it did: it fetches young wood on all five trips that I followed. It still does so the next day, after `end_shift` has taken the six out of service.

### More gaps for the owner to decide
**Drivers who are stranded or late**
- *A safe way out is swapped for one with no margin.* The stand has two ways to the mill: two roads of 15/20, and one of 32/42. The two short roads are to close at 92, so A's trip at 0 comes back by the long one. At the first junction it's under way, and its way back is changed to the short roads, to save two minutes. Loaded at 50, it reaches the middle three minutes late, and waits with `NoWayHome`.
- *Later trips can cut off a driver who's on time.* The town's road bears 30 t, and is to close at 95. A is loaded at 20, to be home at 80. Four trucks whose home is the mill are sent at 25 to a stand 5/5 away, with four loaders. A reaches the mill at 60, behind them, and waits with `NoWayHome`. No call had named it. On the random days, later trips made a driver up to 46 minutes late.
- *A crane that stops can't be reported.* Two trucks join the mill's queue at 40, and neither is unloaded. At 300 the second is told that its turn is now, and a new trip is planned with no wait at the mill.

**Reports**
- *A truck under a working loader is named when the other loader breaks.* A's shift ends at 95, and it's loading from 0 to 20. Loader 1 of 2 goes `Down` at 18, which names A. It asks, and is sent home empty. The comment on `next_order` says to let it finish first, but README.md only says that a named truck has to ask.
- *Loadings that are reported out of order hide a truck.* Three trucks queue at 0. The loading that ended at 40 is reported, and then the one that ended at 20, each with its true time. A fourth truck at 41 is told that it loads at once, though the third has the loader until 60.
- *A loading that's reported again after the unloading is believed.* The empty truck reaches the stand, and is told to deliver. The stand's count loses a second load.
- *Every road report names every waiting truck.* On the large map, 100 trucks wait at home with `NoTime`. Reporting 100 distant closures, and calling the named trucks after each, takes 10,000 orders and 59 s. They all still wait.

**Setting up**
- *A road can't be added.* A new stand at the end of a new spur is refused, so the service has to make a new dispatcher, which forgets every promise and every place in a queue.
- *A full yard stops nothing.* A truck is sent for wood with four billion tonnes in the yard.
