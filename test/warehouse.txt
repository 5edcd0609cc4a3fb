60 robots and 9 docks, from 10:00 to 18:00

Too few robots working: none

Below reserve: none

Unable to reach any dock: none

Ranking at 10:00
Robot  Level  Minutes until out of reach
R10    26.0%                         129
R25    27.0%                         134
R56    31.0%                         138
R04    28.0%                         139
R23    28.0%                         139
R50    32.0%                         143
R08    29.0%                         144
R18    29.0%                         144
R21    29.0%                         144
R38    29.0%                         144
R14    30.0%                         149
R37    30.0%                         149
R05    31.0%                         154
R11    33.0%                         164
R16    33.0%                         164
R57    37.0%                         167
R06    34.0%                         169
R36    34.0%                         169
R33    35.0%                         174
R19    37.0%                         184
R30    37.0%                         184
R59    43.0%                         193
R26    39.0%                         194
R29    40.0%                         199
R02    41.0%                         204
R32    45.0%                         224
R48    45.0%                         224
R34    46.0%                         229
R49    53.0%                         238
R39    48.0%                         239
R09    49.0%                         244
R20    50.0%                         249
R24    50.0%                         249
R15    52.0%                         259
R55    58.0%                         261
R47    53.0%                         264
R51    60.0%                         271
R53    65.0%                         293
R27    59.0%                         294
R60    65.0%                         294
R46    60.0%                         299
R31    61.0%                         304
R42    62.0%                         309
R01    63.0%                         314
R58    75.0%                         338
R07    68.0%                         339
R45    68.0%                         339
R35    69.0%                         344
R54    79.0%                         357
R03    72.0%                         359
R22    72.0%                         359
R13    75.0%                         374
R28    75.0%                         374
R17    76.0%                         379
R41    76.0%                         379
R12    77.0%                         384
R52    85.0%                         384
R44    80.0%                         399
R43    81.0%                         404
R40    85.0%                         424

Bookings
Dock  Robot  Leaves  On the dock  Back      In     Out  Ends because
D1    R10    10:00   10:01-10:29  10:30  25.8%   81.8%  it's bumped by R14
D1    R14    10:26   10:29-10:57  11:00  24.2%   80.2%  it's bumped by R06
D1    R06    10:52   10:57-11:26  11:31  22.6%   80.6%  it's bumped by R02
D1    R02    11:23   11:26-11:55  11:58  23.8%   81.8%  it's bumped by R15
D1    R15    11:50   11:55-12:23  12:28  29.0%   82.6%  it's bumped by R35
D1    R35    12:20   12:23-12:43  12:46  40.4%   80.4%  it's bumped by R16
D1    R16    12:42   12:43-13:04  13:05  42.4%   82.0%  it's bumped by R26
D1    R26    13:01   13:04-13:25  13:28  40.0%   80.8%  it's bumped by R20
D1    R20    13:22   13:25-13:46  13:49  44.0%   82.4%  it's bumped by R23
D1    R23    13:43   13:46-13:57  14:00  42.2%   64.2%  it's needed at work
D1    R10    14:21   14:22-15:07  15:08  35.2%   93.3%  others need a turn
D1    R05    15:08   15:11-15:57  16:00  30.4%   92.7%  others need a turn
D1    R31    16:00   16:01-16:31  16:32  23.8%   82.6%  it's bumped by R34
D1    R34    16:30   16:31-16:59  17:00  25.0%   81.0%  it's bumped by R32
D1    R32    16:56   16:59-17:29  17:32  20.6%   80.6%  it's bumped by R24
D1    R24    17:24   17:29-18:00  18:05  19.6%   81.6%  the shift is over
D2    R25    10:00   10:01-10:28  10:29  26.8%   80.8%  it's bumped by R38
D2    R38    10:25   10:28-10:57  11:00  23.4%   81.4%  it's bumped by R36
D2    R36    10:52   10:57-11:26  11:31  22.6%   80.6%  it's bumped by R32
D2    R32    11:23   11:26-11:53  11:56  27.8%   81.8%  it's bumped by R24
D2    R24    11:48   11:53-12:20  12:25  27.4%   81.4%  it's bumped by R45
D2    R45    12:15   12:20-12:40  12:45  40.0%   80.0%  it's bumped by R30
D2    R30    12:35   12:40-12:59  13:04  42.8%   80.8%  it's bumped by R21
D2    R21    12:54   12:59-13:20  13:25  39.4%   81.4%  it's bumped by R44
D2    R44    13:17   13:20-13:40  13:43  40.0%   80.0%  it's bumped by R09
D2    R09    13:35   13:40-14:23  14:28  41.4%   93.8%  others need a turn
D2    R37    14:59   15:00-15:45  15:46  31.6%   93.1%  others need a turn
D2    R46    15:46   15:47-16:34  16:35  25.6%   92.8%  others need a turn
D2    R33    16:30   16:35-17:06  17:11  19.8%   81.8%  it's bumped by R03
D2    R03    17:01   17:06-18:00  18:05  20.4%   93.6%  the shift is over
D3    R08    10:00   10:02-10:35  10:37  28.6%   68.2%  others need a turn
D3    R16    10:33   10:35-11:05  11:07  26.0%   62.0%  others need a turn
D3    R30    11:01   11:05-11:32  11:36  24.0%   56.4%  others need a turn
D3    R39    11:28   11:32-11:58  12:02  29.6%   60.8%  others need a turn
D3    R60    11:54   11:58-12:23  12:27  38.9%   56.4%  others need a turn
D3    R22    12:26   12:28-12:53  12:55  42.4%   72.4%  others need a turn
D3    R08    12:52   12:54-13:20  13:22  40.4%   71.6%  others need a turn
D3    R43    13:19   13:21-13:51  13:53  40.8%   76.8%  others need a turn
D3    R07    16:30   16:32-17:09  17:11  23.2%   67.6%  others need a turn
D3    R22    17:07   17:09-18:00  18:02  21.2%   80.8%  the shift is over
D4    R04    10:00   10:03-10:30  10:33  27.4%   81.4%  it's bumped by R05
D4    R05    10:29   10:30-10:58  10:59  25.0%   81.0%  it's bumped by R33
D4    R33    10:55   10:58-11:27  11:30  23.4%   81.4%  it's bumped by R48
D4    R48    11:24   11:27-11:54  11:57  27.6%   81.6%  it's bumped by R27
D4    R27    11:51   11:54-12:16  12:19  36.2%   80.2%  it's bumped by R42
D4    R42    12:13   12:16-12:39  12:42  34.8%   80.8%  it's bumped by R13
D4    R13    12:36   12:39-12:58  13:01  43.2%   81.2%  it's bumped by R41
D4    R41    12:57   12:58-13:18  13:19  40.4%   80.4%  it's bumped by R29
D4    R29    13:17   13:18-13:44  13:45  38.2%   84.2%  it's bumped by R04
D4    R04    13:41   13:44-13:57  14:00  42.6%   68.6%  it's needed at work
D4    R14    14:28   14:29-15:16  15:17  37.8%   94.8%  others need a turn
D4    R38    15:17   15:18-16:07  16:08  29.2%   93.6%  others need a turn
D4    R19    16:30   16:33-17:03  17:06  20.0%   80.0%  it's bumped by R48
D4    R48    17:00   17:03-18:00  18:03  19.8%   95.1%  the shift is over
D5    R21    10:00   10:03-10:36  10:39  28.4%   68.0%  others need a turn
D5    R57    10:33   10:36-11:06  11:09  28.9%   49.9%  others need a turn
D5    R29    11:04   11:06-11:33  11:35  26.8%   59.2%  others need a turn
D5    R20    11:31   11:33-11:58  12:00  31.4%   61.4%  others need a turn
D5    R31    11:55   11:58-12:23  12:26  37.4%   67.4%  others need a turn
D5    R03    12:25   12:28-12:52  12:55  42.4%   71.2%  others need a turn
D5    R18    12:53   12:56-13:23  13:26  40.0%   72.4%  others need a turn
D5    R39    13:21   13:24-13:54  13:57  43.6%   79.6%  others need a turn
D5    R58    16:30   16:33-17:19  17:22  26.6%   58.8%  others need a turn
D5    R47    17:17   17:19-18:00  18:02  20.2%   69.4%  the shift is over
D6    R23    10:00   10:03-10:30  10:33  27.4%   81.4%  it's bumped by R37
D6    R37    10:25   10:30-10:58  11:03  24.0%   80.0%  it's bumped by R19
D6    R19    10:53   10:58-11:26  11:31  25.4%   81.4%  it's bumped by R34
D6    R34    11:21   11:26-11:52  11:57  28.8%   80.8%  it's bumped by R47
D6    R47    11:49   11:52-12:17  12:20  30.6%   80.6%  it's bumped by R01
D6    R01    12:12   12:17-12:40  12:45  35.6%   81.6%  it's bumped by R11
D6    R11    12:37   12:40-12:59  13:02  43.0%   81.0%  it's bumped by R17
D6    R17    12:56   12:59-13:30  13:33  40.2%   89.0%  it's bumped by R40
D6    R40    13:25   13:30-13:49  13:54  43.0%   81.0%  it's bumped by R06
D6    R06    13:48   13:49-13:59  14:00  52.0%   72.0%  it's needed at work
D6    R36    16:30   16:31-17:02  17:03  19.6%   81.6%  it's bumped by R02
D6    R02    16:59   17:02-18:00  18:03  20.4%   94.8%  the shift is over
D7    R18    10:00   10:01-10:34  10:35  28.8%   68.4%  others need a turn
D7    R11    10:31   10:34-11:04  11:07  26.2%   62.2%  others need a turn
D7    R26    11:01   11:04-11:31  11:34  26.2%   58.6%  others need a turn
D7    R09    11:30   11:31-11:57  11:58  30.8%   62.0%  others need a turn
D7    R46    11:52   11:57-12:22  12:27  36.6%   66.6%  others need a turn
D7    R07    12:19   12:24-12:48  12:53  39.2%   68.0%  others need a turn
D7    R28    12:45   12:50-13:16  13:21  41.0%   72.2%  others need a turn
D7    R12    13:15   13:16-13:44  13:45  37.8%   71.4%  others need a turn
D7    R25    13:39   13:44-14:16  14:21  41.6%   80.0%  others need a turn
D7    R54    16:30   16:31-17:13  17:14  26.6%   56.0%  others need a turn
D7    R27    17:12   17:13-18:00  18:01  20.8%   77.2%  the shift is over
D8    R56    10:00   10:03-10:40  10:43  30.2%   80.4%  it's bumped by R49
D8    R49    10:38   10:40-11:07  11:09  44.1%   80.3%  it's bumped by R55
D8    R55    11:05   11:07-11:35  11:37  43.2%   80.0%  it's bumped by R57
D8    R57    11:30   11:35-12:03  12:08  43.3%   80.1%  it's bumped by R58
D8    R58    12:01   12:03-12:29  12:31  47.8%   80.4%  it's bumped by R52
D8    R52    12:27   12:29-12:51  12:53  52.1%   80.3%  it's bumped by R56
D8    R56    12:48   12:51-13:14  13:17  51.4%   80.2%  it's bumped by R59
D8    R59    13:11   13:14-13:36  13:39  53.1%   80.3%  it's bumped by R51
D8    R51    13:31   13:36-14:54  14:59  54.3%  100.0%  it's full
D8    R53    16:30   16:33-17:15  17:18  21.2%   80.4%  it's bumped by R60
D8    R60    17:10   17:15-18:00  18:05  22.0%   83.0%  the shift is over
D9    R50    10:00   10:03-10:38  10:41  31.2%   80.2%  it's bumped by R59
D9    R59    10:35   10:38-11:11  11:14  34.5%   80.3%  it's bumped by R51
D9    R51    11:09   11:11-11:38  11:40  44.3%   80.5%  it's bumped by R53
D9    R53    11:35   11:38-12:06  12:09  43.3%   80.1%  it's bumped by R54
D9    R54    12:04   12:06-12:29  12:31  51.2%   80.0%  it's bumped by R60
D9    R60    12:27   12:29-12:50  12:52  54.9%   80.5%  it's bumped by R50
D9    R50    12:47   12:50-13:14  13:17  51.0%   80.4%  it's bumped by R49
D9    R49    13:09   13:14-13:36  13:41  52.1%   80.3%  it's bumped by R55
D9    R55    13:31   13:36-13:55  14:00  53.1%   78.5%  it's needed at work
D9    R57    16:08   16:10-16:49  16:51  25.6%   80.0%  it's bumped by R52
D9    R52    16:44   16:49-18:00  18:05  27.7%   94.4%  the shift is over

Predicted levels
Robot  10:00  11:00  12:00  13:00  14:00  15:00  16:00  17:00  18:00
R01    63.0%  51.0%  39.0%  77.6%  65.6%  53.6%  41.6%  29.6%  17.6%
R02    41.0%  29.0%  80.8%  68.8%  56.8%  44.8%  32.8%  20.8%  94.8%
R03    72.0%  60.0%  48.0%  69.6%  57.6%  45.6%  33.6%  21.6%  93.6%
R04    28.0%  75.4%  63.4%  51.4%  68.0%  56.0%  44.0%  32.0%  20.0%
R05    31.0%  80.6%  68.6%  56.6%  44.6%  32.6%  92.1%  80.1%  68.1%
R06    34.0%  28.6%  73.8%  61.8%  71.8%  59.8%  47.8%  35.8%  23.8%
R07    68.0%  56.0%  44.0%  65.6%  53.6%  41.6%  29.6%  56.8%  57.4%
R08    29.0%  63.2%  51.2%  47.6%  63.6%  51.6%  39.6%  27.6%  15.6%
R09    49.0%  37.0%  61.4%  49.4%  81.4%  86.4%  74.4%  62.4%  50.4%
R10    26.0%  75.6%  63.6%  51.6%  39.6%  91.2%  82.7%  70.7%  58.7%
R11    33.0%  57.4%  51.0%  80.8%  68.8%  56.8%  44.8%  32.8%  20.8%
R12    77.0%  65.0%  53.0%  41.0%  68.2%  56.2%  44.2%  32.2%  20.2%
R13    75.0%  63.0%  51.0%  80.8%  68.8%  56.8%  44.8%  32.8%  20.8%
R14    30.0%  79.6%  67.6%  55.6%  43.6%  89.0%  86.0%  74.0%  62.0%
R15    52.0%  40.0%  39.0%  75.2%  63.2%  51.2%  39.2%  27.2%  15.2%
R16    33.0%  56.0%  51.0%  76.4%  70.8%  58.8%  46.8%  34.8%  22.8%
R17    76.0%  64.0%  52.0%  42.2%  83.0%  71.0%  59.0%  47.0%  35.0%
R18    29.0%  63.2%  51.2%  44.8%  65.0%  53.0%  41.0%  29.0%  17.0%
R19    37.0%  29.4%  74.6%  62.6%  50.6%  38.6%  26.6%  74.0%  68.6%
R20    50.0%  38.0%  61.0%  49.0%  79.6%  67.6%  55.6%  43.6%  31.6%
R21    29.0%  63.2%  51.2%  41.4%  73.4%  61.4%  49.4%  37.4%  25.4%
R22    72.0%  60.0%  48.0%  71.0%  59.0%  47.0%  35.0%  23.0%  80.8%
R23    28.0%  75.4%  63.4%  51.4%  63.6%  51.6%  39.6%  27.6%  15.6%
R24    50.0%  38.0%  41.4%  73.4%  61.4%  49.4%  37.4%  25.4%  81.6%
R25    27.0%  74.4%  62.4%  50.4%  60.8%  71.2%  59.2%  47.2%  35.2%
R26    39.0%  27.0%  52.8%  40.8%  73.8%  61.8%  49.8%  37.8%  25.8%
R27    59.0%  47.0%  48.2%  71.4%  59.4%  47.4%  35.4%  23.4%  77.2%
R28    75.0%  63.0%  51.0%  53.0%  63.4%  51.4%  39.4%  27.4%  15.4%
R29    40.0%  28.0%  53.8%  41.8%  81.0%  69.0%  57.0%  45.0%  33.0%
R30    37.0%  25.0%  50.8%  80.6%  68.6%  56.6%  44.6%  32.6%  20.6%
R31    61.0%  49.0%  39.8%  60.0%  48.0%  36.0%  24.0%  76.8%  64.8%
R32    45.0%  33.0%  80.4%  68.4%  56.4%  44.4%  32.4%  22.6%  74.4%
R33    35.0%  27.4%  74.8%  62.8%  50.8%  38.8%  26.8%  69.8%  71.0%
R34    46.0%  34.0%  79.2%  67.2%  55.2%  43.2%  31.2%  80.8%  68.8%
R35    69.0%  57.0%  45.0%  77.0%  65.0%  53.0%  41.0%  29.0%  17.0%
R36    34.0%  28.6%  73.8%  61.8%  49.8%  37.8%  25.8%  77.6%  70.0%
R37    30.0%  79.6%  67.6%  55.6%  43.6%  31.6%  90.1%  78.1%  66.1%
R38    29.0%  80.8%  68.8%  56.8%  44.8%  32.8%  91.5%  83.0%  71.0%
R39    48.0%  36.0%  60.4%  48.4%  78.4%  66.4%  54.4%  42.4%  30.4%
R40    85.0%  73.0%  61.0%  49.0%  78.8%  66.8%  54.8%  42.8%  30.8%
R41    76.0%  64.0%  52.0%  44.4%  72.0%  60.0%  48.0%  36.0%  24.0%
R42    62.0%  50.0%  38.0%  76.6%  64.6%  52.6%  40.6%  28.6%  16.6%
R43    81.0%  69.0%  57.0%  45.0%  75.0%  63.0%  51.0%  39.0%  27.0%
R44    80.0%  68.0%  56.0%  44.0%  76.0%  64.0%  52.0%  40.0%  28.0%
R45    68.0%  56.0%  44.0%  76.0%  64.0%  52.0%  40.0%  28.0%  16.0%
R46    60.0%  48.0%  40.2%  59.0%  47.0%  35.0%  51.6%  87.6%  75.6%
R47    53.0%  41.0%  46.6%  72.0%  60.0%  48.0%  36.0%  24.0%  69.4%
R48    45.0%  33.0%  80.4%  68.4%  56.4%  44.4%  32.4%  20.4%  95.1%
R49    53.0%  76.1%  68.6%  55.4%  74.9%  61.7%  48.5%  35.3%  22.1%
R50    32.0%  75.3%  62.1%  67.0%  70.2%  57.0%  43.8%  30.6%  17.4%
R51    60.0%  46.8%  75.6%  62.4%  81.7%  98.5%  85.3%  72.1%  58.9%
R52    85.0%  71.8%  58.6%  78.3%  65.1%  51.9%  38.7%  45.3%  94.4%
R53    65.0%  51.8%  76.5%  68.1%  54.9%  41.7%  28.5%  64.4%  70.4%
R54    79.0%  65.8%  52.6%  73.1%  59.9%  46.7%  33.5%  46.9%  45.7%
R55    58.0%  44.8%  74.4%  61.2%  77.3%  64.1%  50.9%  37.7%  24.5%
R56    31.0%  75.9%  62.7%  65.8%  70.0%  56.8%  43.6%  30.4%  17.2%
R57    37.0%  45.7%  78.3%  67.4%  54.2%  41.0%  27.8%  77.5%  64.3%
R58    75.0%  61.8%  48.6%  73.6%  60.4%  47.2%  34.0%  45.5%  49.7%
R59    43.0%  69.7%  69.4%  56.2%  74.9%  61.7%  48.5%  35.3%  22.1%
R60    65.0%  51.8%  40.3%  78.2%  65.0%  51.8%  38.6%  25.4%  83.0%
