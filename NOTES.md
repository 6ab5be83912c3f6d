# Notes

## Open questions
- **Where does a trip "return" to?** Taken as the driver's home junction, after unloading at the mill.
- **What if a loaded truck is delayed, and can't deliver within the shift?** It goes home loaded, and the next driver delivers. Going home isn't counted as a trip, so it's ordered even when it will be late. If no road home bears the load, the truck waits (`no_way_home`) for someone to send a relief driver.
- **May a truck work while its driver's home is cut off?** No, not even to deliver a load, since such a trip has no expected return. The service can give the shift another home.
- **Are closures known in advance?** Taken as not. A road is closed from its report until the next one, and is otherwise expected to stay open.

## Rules that must always hold
1. A truck is never sent along a road known to be closed, or too weak for its load.
2. The loads promised from a stand never exceed those left there.
3. No trip is assigned whose expected return falls after the driver's shift.
4. When a closure, a breakdown, a late repair or a recount spoils an order that's already given, the service is told which truck to call. If a queue or a repair just runs late, there's no report, so a truck asks again once its predicted turn has passed.
5. No truck is left idle while there's a trip that it could make with the margin to spare, and no driver is told to wait past the time to leave for home.
6. A call that's refused changes nothing.

## Other rules
- Roads run both ways, and a truck can turn around at any junction.
- A trip is planned for the truck's full weight. Once it's loaded, its reported weight is used.
- Trucks are served in the order that they arrive, and a truck that asks again from a queue keeps its place. Of those that join a queue at the same moment, the one that asked first is ahead.
- A truck that asks from a queue hasn't been started on, so every later order allows it a machine's full time from then.
- Only trucks with orders count in a queue, so one that has just been loaded isn't expected at the mill until it asks.
- A truck may be sent in ahead of one that's already on its way. The later one's trip is judged again when it next asks.
- A truck that's overdue is expected at any moment, but after every truck that's at the gate. It keeps its promised load until it asks again, is loaded, or its shift is changed or ended.
- A loader whose repair is overdue isn't counted on until it's reported working. The mill's cranes never break down.
- When a stand has too few loads for its promises, the trucks that would arrive last lose theirs. One that's overdue loses its promise before any that's already there.
- A loading is accepted even if the truck wasn't sent there, or the stand was thought empty. Its count then stays at 0.
- An unloading adds to the yard's stock until the next yard report replaces it. Trucks are sent however full the yard is.
- A truck with no trip waits where it is. It goes home at once if time is what it lacks, and otherwise at the last moment.
- The service's clock is believed, even if it steps back.
