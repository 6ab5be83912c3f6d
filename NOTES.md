# Notes

## Rules that must always hold
1. **Roads.** A truck is never sent along a road known to be closed or too weak for its load, or one that it would still be on after the time of a warning that bars it. A warning bars a truck if it closes the road, or if the truck will be over its weight there.
2. **Loads.** The loads promised from a stand never exceed those left there.
3. **Shifts.** No trip is assigned, or left standing, whose expected return falls after the driver's shift. A trip is an order to fetch or deliver, and its return is the driver's arrival home. A way home isn't one, even by the mill, and may be late.
4. **The margin.** A new trip leaves the margin to spare in its shift, and before each warning on every stretch. A trip under way or a delivery needs none in its shift. Before warnings it keeps the margin if all of its stretches can within the shift, even by slower roads, and otherwise keeps none. A way home needs none.
5. **Idle trucks.** No truck is left idle while there's a trip that it could make by these rules.
6. **Waits.** No driver is told to wait past the time to leave for home, or until a warning takes the way home.
7. **Ways home.** A loaded truck that can't deliver in time is sent home by the soonest way that it can drive, straight or by the mill.
8. **Naming.** When a closure, a warning, a breakdown, a late repair, a recount or an earlier end of the shift spoils an order that's already given, the service is told which truck to call.
9. **Moved shifts.** Moving a shift's end changes no other truck's order or shift. The truck keeps its trip, its promised load and its place in any queue, unless rule 3 forbids it, so a driver who stays on loses nothing by it.
10. **Diversions.** A diverted truck isn't diverted again before it's loaded, unless its trip became impossible, its order was withdrawn, or it was named.
11. **Stuck loads.** A load whose truck has no driver, or is waiting with `no_road` or `no_way_home`, never affects which age another truck fetches.
12. **Dates.** The date on a loading, an unloading or a finished repair never keeps a working machine out of use.
13. **Refusals.** A call that's refused changes nothing.

## Other rules
**Roads**
- Roads run both ways, and a truck can turn around at any junction.
- A trip is planned for the truck's full weight. Once it's loaded, its reported weight is used.
- A road has one warning at most, which a new one replaces. Warnings and road reports never change each other, and a truck obeys both.
- A warning, a lifting and a road report name the same trucks: those that are waiting, and those whose orders can't be driven at their expected times, with no margin. Their orders and promises stand until they ask, as they do after news of a loader.

**Lines**
- Trucks are served in the order that they arrive, and one at the gate comes before any on the road. A truck that asks again from a queue keeps its place, also when a delivery becomes a way home by the mill, or the reverse. A stand that runs short withdraws promises from the back of its line.
- A tie at a gate goes to the truck that asked there first, and a tie on the road to the one that was sent first. An order to fetch sends a truck to the mill too, so of two that are loaded before either asks, the one that set out first is ahead, even if it asks second. A truck is sent anew when it's diverted, is loaded at a stand that it wasn't sent to, or gets work after a wait, a way straight home or a withdrawn order.
- Only trucks with orders count in a line, at the times in those orders. So one that has just been loaded isn't expected at the mill until it asks. One that's late keeps its time at the mill until it asks, and may then be put behind a follower that's just as late.
- A truck that's overdue is expected at any moment. It keeps its promised load until it asks again, is loaded, or has its order withdrawn.
- A truck that asks from a queue hasn't been started on, so every later order allows it a machine's full time from then. Otherwise a start is inferred, so a turn can be predicted up to one loading too early when the truck under a loader is taken out of service, or moves to another loader.
- A loader whose repair is overdue isn't counted on until it's reported working.

**Choosing a stand**
- A truck gets the trip with the lowest cost. That's the time until it's unloaded, with queueing at the stand counted `queue_weight` times. A new trip's queueing includes the waits that it adds for others. A trip under way is costed by the roads that it would take, less `diversion_gain`. A tie goes to the stand that was set up or added first, and from Rust a `Setup` lists its stands by id.
- Wood that's in surplus adds a handicap to the cost, and wood that's short takes one off, up to `mix_time_limit`. With less than `low_yard` in the yard, only speed counts.
- An age is running out if it has under 90% of its share of the wood that's in the yard or on its way. It's then worth `mix_time_per_point` more than the truck's lowest cost for each further percent that it lacks, up to twice the limit. Of trips for such ages, a truck gets the one whose cost is furthest within that. If none is within it, the handicaps decide.
- A load that's promised or on board is on its way unless it's stuck, by rule 11. So it counts again after a new shift starts, until its truck asks, and while it's being driven home.
- Any change from one stand straight to another is a diversion, even if the first trip had become impossible. A trip that follows a wait, a way home or a withdrawn order isn't one. A diverted truck that's named stays free until it's next diverted, even if it asks and keeps its stand meanwhile.

**Trucks with no work**
- If no roads keep the warnings, the reason is `no_road`, even if only a new trip's margin is lacking. If those that do are too slow for the shift, it's `no_time`. If the stands differ, it's the first of `no_time`, `no_road`, `no_loader` and `no_wood` that stops any of them. `no_way_home` comes before them all, and means that the truck can't get home straight, or by the mill if it's loaded.
- A truck goes home at once for `no_time`, so one stand that's too far is enough, even if a near one only lacks a loader. Otherwise it waits where it is until one more wait would leave it no way home within the shift that keeps the margin before each warning. So does a loaded truck that's cut off from the mill. A truck that's already home stays there.
- A loaded truck goes straight home if the way by the mill is no sooner.

**Shifts and reports**
- `start_shift` and `end_shift` withdraw the truck's order.
- A shift's end may be moved to any time, any number of times, if the truck has a driver. That names the truck if it's waiting or has been sent home, even if the end stays the same, and if its trip no longer fits. Such a fetch is withdrawn at once, and moving the end back doesn't restore it. Such a delivery becomes a way home by the mill, and keeps its place there. Later orders are planned for the new end, and may divert the truck.
- A loading is accepted even if the truck wasn't sent there, or the stand was thought empty. Its count then stays at 0.
- An unloading adds to the yard's stock until the next yard report replaces it. Trucks are sent however full the yard is.
- A loading or an unloading frees the working machine with the earliest last report. A working machine counts as free from that report, or from the time of the request for an order, if that's earlier.
- No call is refused for its time, and the service's clock may step back. Apart from rule 12, wrong times are believed: those of an announced repair, a shift's end and a request. So a truck that joins the mill's queue with tomorrow's time holds up every truck on the road, until it's unloaded or its order is withdrawn.
