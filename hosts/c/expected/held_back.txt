
Expected trucks
  #102  28 t of 20 mm  due 07:35  loads 07:35-07:41 from the 20 mm pile
  #103  28 t of 10 mm  due 07:45  not today: no pile is within its limits
  #104  20 t of 20 mm  due 08:00  not today: no pile is within its limits
  #105  28 t of dust   due 09:30  not today: there won't be enough
  #106  20 t of 10 mm  due 11:00  not today: no pile is within its limits
  #107  28 t of dust   due 13:00  not today: there won't be enough
  The jaw is held back by a loop at 09:54.

Piles at 13:00    tonnes   4 mm  10 mm  20 mm  40 mm 100 mm 600 mm
  20 mm pile       356.9    15%    18%    68%     0%     0%     0%
  10 mm pile       167.7    40%    60%     0%     0%     0%     0%
  dust bin          16.9   100%     0%     0%     0%     0%     0%
  The jaw is held back by a loop.
  The top deck is 72% clogged.
  The middle deck is 84% clogged.
  The bottom deck is 100% clogged.

Expected trucks
  #102  28 t of 20 mm  due 07:35  loads 07:35-07:41 from the 20 mm pile
  #103  28 t of 10 mm  due 07:45  not today: no pile is within its limits
  #104  20 t of 20 mm  due 08:00  not today: no pile is within its limits
  #105  28 t of dust   due 09:30  not today: there won't be enough
  #106  20 t of 10 mm  due 11:00  not today: no pile is within its limits
  #107  28 t of dust   due 13:00  not today: there won't be enough
  The feed is held back by a loop at 08:49.

Piles at 13:00    tonnes   4 mm  10 mm  20 mm  40 mm 100 mm 600 mm
  20 mm pile       325.5    15%    17%    68%     0%     0%     0%
  10 mm pile       153.7    40%    60%     0%     0%     0%     0%
  dust bin          16.8   100%     0%     0%     0%     0%     0%
  The feed is held back by a loop.
  The top deck is 72% clogged.
  The middle deck is 84% clogged.
  The bottom deck is 100% clogged.
