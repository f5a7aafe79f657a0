Cartons
  carton  destination  assortment  status
  1-9     Hamburg      NAVY-MIX    ok
  10      Hamburg      NAVY-MIX    lacks Navy L=1; has extra Navy M=1
  11      Hamburg      NAVY-MIX    ok
  12-14   Hamburg      NAVY-M      ok
  15      Hamburg      NAVY-M      ok, part-filled with 20 of 24
  16-19   Hamburg      NAVY-L      ok
  20      Hamburg      NAVY-L      ok, part-filled with 3 of 24
  21-25   New York     NAVY-MIX    ok
  26-30   New York     DUO         ok

Cartons by destination, assortment
  destination  assortment  ordered  full  part  faulty
  Hamburg      NAVY-L            3     4     1       0
  Hamburg      NAVY-M            4     3     1       0
  Hamburg      NAVY-MIX         10    10     0       1
  New York     DUO               5     5     0       0
  New York     NAVY-MIX          6     5     0       0

Garments by destination, assortment
  destination  assortment  ordered  packed  short  over
  Hamburg      NAVY-L           72      99      0    27
  Hamburg      NAVY-M           96      92      4     0
  Hamburg      NAVY-MIX        120     132      0    12
  New York     DUO              60      60      0     0
  New York     NAVY-MIX         72      60     12     0

Garments by destination, color, size
  destination  color  size  ordered  packed  short  over
  Hamburg      Navy   S          20      22      0     2
  Hamburg      Navy   M         136     137      0     1
  Hamburg      Navy   L         112     142      0    30
  Hamburg      Navy   XL         20      22      0     2
  New York     Navy   S          12      10      2     0
  New York     Navy   M          39      35      4     0
  New York     Navy   L          39      35      4     0
  New York     Navy   XL         12      10      2     0
  New York     White  M          15      15      0     0
  New York     White  L          15      15      0     0

Garments by destination, color
  destination  color  ordered  packed  short  over
  Hamburg      Navy       288     323      0    35
  New York     Navy       102      90     12     0
  New York     White       30      30      0     0

Garments by destination
  destination  ordered  packed  short  over
  Hamburg          288     323      0    35
  New York         132     120     12     0

Garments by assortment
  assortment  ordered  packed  short  over
  DUO              60      60      0     0
  NAVY-L           72      99      0    27
  NAVY-M           96      92      4     0
  NAVY-MIX        192     192     12    12

Garments by color, size
  color  size  ordered  packed  short  over
  Navy   S          32      32      2     2
  Navy   M         175     172      4     1
  Navy   L         151     177      4    30
  Navy   XL         32      32      2     2
  White  M          15      15      0     0
  White  L          15      15      0     0

Garments by color
  color  ordered  packed  short  over
  Navy       390     413     12    35
  White       30      30      0     0

Garments by size
  size  ordered  packed  short  over
  S          32      32      2     2
  M         190     187      4     1
  L         166     192      4    30
  XL         32      32      2     2

Garments in all
  ordered  packed  short  over
      420     443     12    35

Broken limits
  where                 ordered     found  allowed
  XL                         32   2 short        0
  Hamburg / Navy / S         20    2 over   1 (5%)
  Hamburg / Navy / L        112   30 over   5 (5%)
  Hamburg / Navy / XL        20    2 over   1 (5%)
  New York                  132  12 short   2 (2%)
  New York / Navy           102  12 short   3 (3%)
  New York / Navy / S        12   2 short   0 (5%)
  New York / Navy / M        39   4 short   1 (5%)
  New York / Navy / L        39   4 short   1 (5%)
  New York / Navy / XL       12   2 short   0 (5%)
  New York / NAVY-MIX        72  12 short  7 (10%)

NOT ACCEPTABLE: 1 faulty carton and 11 broken limits.

Proposed changes
  carton  action  ship to   as        garments
  10      repack  New York  NAVY-MIX  take out Navy M=1; put in Navy L=1
  19      empty                       take out Navy L=24

Where the garments end up
  color  size  packed  shipped  held  loose
  Navy   S         32       32     0      0
  Navy   M        172      171     0      1
  Navy   L        177      154     0     23
  Navy   XL        32       32     0      0
  White  M         15       15     0      0
  White  L         15       15     0      0

Garments to ship by destination, assortment
  destination  assortment  ordered  packed  short  over
  Hamburg      NAVY-L           72      75      0     3
  Hamburg      NAVY-M           96      92      4     0
  Hamburg      NAVY-MIX        120     120      0     0
  New York     DUO              60      60      0     0
  New York     NAVY-MIX         72      72      0     0

Garments to ship by destination, color, size
  destination  color  size  ordered  packed  short  over
  Hamburg      Navy   S          20      20      0     0
  Hamburg      Navy   M         136     132      4     0
  Hamburg      Navy   L         112     115      0     3
  Hamburg      Navy   XL         20      20      0     0
  New York     Navy   S          12      12      0     0
  New York     Navy   M          39      39      0     0
  New York     Navy   L          39      39      0     0
  New York     Navy   XL         12      12      0     0
  New York     White  M          15      15      0     0
  New York     White  L          15      15      0     0

PLAN: hold back 0, relabel 0 and open 2. Then 29 cartons ship, and every limit holds.
