3 robots and 1 dock, from 13:00 to 15:00

Too few robots working
From   Until  Most missing  Robot-minutes
14:00  15:00             2            108

Below reserve
Robot  From   Lowest
Bolek  13:00   13.0%
Lolek  14:14   14.6%

Unable to reach any dock: none

Ranking at 13:00
Robot  Level  Minutes until out of reach
Bolek  14.0%                          26
Lolek  35.0%                          68
Tola   60.0%                         118

Bookings
Dock  Robot  Leaves  On the dock  Back      In     Out  Ends because
D1    Bolek  13:00   13:02-14:14  14:16  13.0%  100.0%  it's full
D1    Lolek  14:12   14:14-15:00  15:02  14.6%   87.1%  the shift is over

Predicted levels
Robot  13:00  14:00  15:00
Bolek  14.0%  93.0%  77.0%
Lolek  35.0%  15.7%  87.1%
Tola   60.0%  30.0%  15.6%
