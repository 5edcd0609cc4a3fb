3 robots and 1 dock, from 13:00 to 15:00

Too few robots working: none

Below reserve
Robot  From   Lowest
Bolek  13:00   13.0%

Unable to reach any dock: none

Ranking at 13:00
Robot  Level  Minutes until out of reach
Bolek  14.0%                          26
Lolek  35.0%                          68
Tola   60.0%                         118

Bookings
Dock  Robot  Leaves  On the dock  Back      In    Out  Ends because
D1    Bolek  13:00   13:02-13:27  13:29  13.0%  63.0%  others need a turn
D1    Lolek  13:25   13:27-13:44  13:46  21.5%  55.5%  others need a turn
D1    Tola   13:42   13:44-13:58  14:00  38.0%  66.0%  it's needed at work

Predicted levels
Robot  13:00  14:00  15:00
Bolek  14.0%  46.5%  16.5%
Lolek  35.0%  47.5%  17.5%
Tola   60.0%  65.0%  35.0%
