# Notes

## Rules that must always hold
1. A truck is never sent along a road known to be closed, or too weak for its load.
2. The loads promised from a stand never exceed those left there.
3. No trip is assigned, or left standing, whose expected return falls after the driver's shift. A trip is an order to fetch or deliver. A way home isn't one, even by the mill, and may be late.
4. When a closure, a warning, a breakdown, a late repair, a recount or an earlier end of the shift spoils an order that's already given, the service is told which truck to call. If a queue or a repair just runs late, there's no report, so a truck asks again once its predicted turn has passed.
5. No truck is left idle while there's a trip that it could make with the margin to spare, both in its shift and before each warning, and no driver is told to wait past the time to leave for home.
6. A call that's refused changes nothing.
7. A loaded truck that can't deliver in time is sent home by the soonest way that it can drive, straight or by the mill.
8. The date on a loading, an unloading or a finished repair never keeps a working machine out of use.
9. No order has a truck on a road after the time of a warning that bars it. A warning bars a truck if it closes the road, or if the truck will be over its weight there.
10. A driver who has a way home is never told to wait until a warning takes it away.
11. A driver who agrees to stay on loses no trip, promised load or place in a queue by it.
12. Moving one driver's shift changes no other truck's order or shift.
13. No trip or delivery uses up the margin before a warning, if it could keep that margin and still have its driver home within the shift.
14. A load that has no driver, or is waiting for a road, never affects which age another truck fetches.
15. A diverted truck isn't diverted again before it's loaded, unless its trip became impossible, its order was withdrawn, or it was named.

## Other rules
- Roads run both ways, and a truck can turn around at any junction.
- A trip is planned for the truck's full weight. Once it's loaded, its reported weight is used.
- Trucks are served in the order that they arrive, and a truck that asks again from a queue keeps its place, also when a delivery becomes a way home by the mill, or the reverse. Of those that join a queue at the same moment, the one that asked first is ahead.
- Of trucks on the road that are due at a queue at the same moment, the one that was sent first is ahead, and is the last to lose its promise. An order to fetch sends a truck to the mill too, so of two that are loaded before either asks, the one that set out first is ahead, even if it asks second. A truck is sent anew when it's diverted, is loaded at a stand that it wasn't sent to, or gets work after a wait, a way straight home or a withdrawn order.
- A truck that asks from a queue hasn't been started on, so every later order allows it a machine's full time from then.
- Only trucks with orders count in a queue, so one that has just been loaded isn't expected at the mill until it asks.
- A truck that's overdue is expected at any moment, but after every truck that's at the gate. It keeps its promised load until it asks again, is loaded, or its shift is started afresh, ended, or cut too short for the trip.
- A loader whose repair is overdue isn't counted on until it's reported working. The mill's cranes never break down.
- When a stand has too few loads for its promises, the trucks that would arrive last lose theirs. One that's overdue loses its promise before any that's already there.
- A loading is accepted even if the truck wasn't sent there, or the stand was thought empty. Its count then stays at 0.
- Of trips for ages that are running out, a truck gets the one whose cost is furthest within what its age is worth. If none is within that, the handicaps decide.
- A stuck load counts toward the mix again once its truck has a driver and isn't waiting with `no_road` or `no_way_home`. So it counts after a new shift starts, until the truck asks, and while it's being driven home.
- Any change from one stand straight to another is a diversion, even if the first trip had become impossible. A trip that follows a wait, a way home or a withdrawn order isn't one. A diverted truck that's named stays free until it's next diverted, even if it asks and keeps its stand meanwhile.
- An unloading adds to the yard's stock until the next yard report replaces it. Trucks are sent however full the yard is.
- A truck with no trip waits where it is. It goes home at once if time is what it lacks, and otherwise at the last moment. That's when one more wait would leave it no way home within the shift that clears each warning with the margin to spare.
- A loading or an unloading frees the working machine with the earliest last report. So of several machines, one whose report is dated tomorrow counts until then as having only just come free.
- The service's clock may step back.
- A road has one warning at most, which stands until it's replaced or lifted, also after its time. Warnings and road reports never change each other, and a truck obeys both.
- A barred truck has to be at the road's far end by the warning's time. A new trip also needs the shift margin to spare there, on every stretch. A trip under way or a delivery keeps that margin if all of its stretches can, within the shift, and otherwise keeps none. A way home needs none.
- Each stretch takes the quickest roads that keep the warnings, with its order's margin. If none do, the reason is `no_road` or `no_way_home`, even if only a new trip's margin is lacking. If those that do are too slow for the shift, it's `no_time`. A trip under way is compared with other stands by the roads that it would take.
- A warning, a lifting and a road report name the same trucks: those that are waiting, and those whose orders can't be driven at their expected times, with no margin. Their orders and promises stand until they ask.
- A shift's end may be moved to any time, any number of times, if the truck has a driver. The truck keeps its order, its promised load and its place in any queue, unless rule 3 forbids it. Then a fetch loses its load and place at once. A trip under way doesn't need the margin before the new end.
- Moving the end names that truck if it's waiting or has been sent home, straight or by the mill, whichever way the end moves, and even if it stays the same.
