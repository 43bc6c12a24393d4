Ticket #101 for 19.64 t of 20 mm loads 07:30-07:34 from the 20 mm pile

Piles at 07:30    tonnes   4 mm  10 mm  20 mm  40 mm 100 mm 600 mm
  20 mm pile        20.5     2%     4%    94%     0%     0%     0%
  10 mm pile        17.0     4%    96%     0%     0%     0%     0%
  dust bin          12.8   100%     0%     0%     0%     0%     0%
  #106 has 20.0 t booked on the 10 mm pile from 09:00, not set aside yet.

If one more truck came now
  28 t of 20 mm  loads 07:38-07:44 from the 20 mm pile
      meanwhile the 10 mm pile gains 4.7 t
      meanwhile the dust bin gains 3.5 t
      it would hold up #102
  28 t of 10 mm  loads 07:49-07:55 from the 10 mm pile
      meanwhile the dust bin gains 8.4 t
      it would hold up #103
      it would hold up #106
      it would delay the stone booked for #106
  28 t of dust   loads 08:05-08:11 from the dust bin
      it would hold up #105
      it would hold up #107

Expected trucks
  #102  28 t of 20 mm  due 07:35  loads 07:38-07:44 from the 20 mm pile
  #103  28 t of 10 mm  due 07:45  loads 07:49-07:55 from the 10 mm pile
  #104  20 t of 20 mm  due 08:00  loads 08:00-08:04 from the 20 mm pile
  #105  28 t of dust   due 09:30  loads 09:30-09:36 from the dust bin
  #106  20 t of 10 mm  due 11:00  loads 11:00-11:04 from the 10 mm pile
  #107  28 t of dust   due 13:00  loads 13:00-13:06 from the dust bin
  The stone for #106 is set aside at 09:00.

Piles at 16:00    tonnes   4 mm  10 mm  20 mm  40 mm 100 mm 600 mm
  20 mm pile       547.2     9%    10%    81%     0%     0%     0%
  10 mm pile       360.7    40%    60%     0%     0%     0%     0%
  dust bin           9.9   100%     0%     0%     0%     0%     0%
  The top deck is 16% clogged.
  The middle deck is 32% clogged.
  The bottom deck is 100% clogged.
