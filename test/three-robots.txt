3 robots and 1 dock, from 13:00 to 15:00

Too few robots working
From   Until  Most missing  Robot-minutes
14:00  14:12             1             12

Below reserve
Robot  From   Lowest
Bolek  13:00   13.0%

Unable to reach any dock: none

Ranking at 13:00
Robot  Level  Minutes until out of reach
Bolek  14.0%                          26
Lolek  35.0%                          68
Tola   60.0%                         118

Bookings
Dock  Robot  Leaves  On the dock  Back      In    Out  Ends because
D1    Bolek  13:00   13:02-13:31  13:33  13.0%  71.0%  others need a turn
D1    Lolek  13:29   13:31-13:58  14:00  19.5%  73.5%  it's needed at work
D1    Tola   13:58   14:00-14:10  14:12  30.0%  50.0%  it's needed at work

Predicted levels
Robot  13:00  14:00  15:00
Bolek  14.0%  56.5%  26.5%
Lolek  35.0%  72.5%  42.5%
Tola   60.0%  30.0%  25.0%
