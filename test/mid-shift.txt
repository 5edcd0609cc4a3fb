3 robots and 1 dock, from 13:30 to 15:00

Too few robots working
From   Until  Most missing  Robot-minutes
14:43  15:00             1             17

Below reserve: none

Unable to reach any dock: none

Ranking at 13:30
Robot  Level  Minutes until out of reach
Lolek  27.5%                          53
Tola   45.0%                          88
Bolek  61.5%                         121

Bookings
Dock  Robot  Leaves  On the dock  Back      In    Out  Ends because
D1    Lolek  -       13:30-13:40  13:42  27.5%  47.5%  others need a turn
D1    Tola   13:38   13:40-13:50  13:52  40.0%  60.0%  the dock closes

Predicted levels
Robot  13:30  14:30  15:00
Bolek  61.5%  31.5%  16.5%
Lolek  27.5%  22.5%  15.8%
Tola   45.0%  40.0%  25.0%
