# Notes

## Open questions
- **Where does a trip "return" to?** Taken as the driver's home junction, after unloading at the mill.
- **What if a loaded truck is delayed, and can't deliver within the shift?** It goes home loaded, and the next driver delivers. Going home isn't counted as a trip, so it's ordered even when it will be late.
- **May a truck work while its driver's home is cut off?** No, since such a trip has no expected return. The service can give the shift another home.

## Rules that must always hold
1. A truck is never sent along a road known to be closed, or too weak for its load.
2. The loads promised from a stand never exceed those left there.
3. No trip is assigned whose expected return falls after the driver's shift.
4. When a report spoils an order that's already given, the service is told which truck to call.
5. No truck stands idle while there's a trip that it could make, and no driver is kept waiting past the time to leave for home.
6. A call that's refused changes nothing.
