# Reviews

## 2027-01-07, at 971824a

### What was tried
Everything went through the built server, over HTTP.
- A simulated installer followed the requests on about 3,600 balconies of 19 kinds, with up to 24 corners,
  blocked lines, typos or a line that always reads long, and on 3,300 more with a step in the wall.
- About 75,000 single wrong readings, most chosen to match a folded outline, and 14,000 surveys of nonsense
  or of points that coincide. None gave a panic, and no folded outline was confirmed.
- About 20,000 previews with random walls, insets and limits, against a separate model of the center lines.
  Gaps and posts always added up.
- Strangers, repeated keys, two sends at once, a kill and restart, paging, odd names, misspelled fields,
  deleted accounts, a full survey, and large orders. Nothing was lost or shown to the wrong member.

### Bugs
**1. Beside a small step in the wall, marks are asked for where the tape can't reach, and then a survey with
true readings and no obstacle is given up.**

Input: corners A (0, 0), B (0, 2450), C (1000, 2450), D (1000, 2400), E (3700, 2400) and F (3700, 0),
clockwise, with walls from B to E and the default tolerance. Follow every request with the true length, and
block only the lines that would go through the wall.
- Enter A-B 2450, B-C 1000, C-D 50, D-E 2700, E-F 2400, A-F 3700, A-C 2646, B-D 1001, D-F 3612, A-D 2600,
  A-E 4410 and B-F 4438. Block C-E, B-E and C-F.
- The service now shows the outline, and says "Chalk a mark on the floor, with a clear line to F (about 250 mm
  away), E (about 2200 mm away), C (about 3400 mm away)". The step at D hides C from that spot, and from all
  the floor in front of D to E. It asks for three more marks like it:

| Mark | Chalked at | Lines that it then asks for |
|-|-|-|
| M1 | (3550, 200) | F 250, E 2205, C blocked, D 3368 |
| M2 | (2350, 100) | M1 1204, D 2667, C blocked, B 3323 |
| M3 | (2750, 250) | M2 427, M1 802, C blocked, F 982 |
| M4 | (3150, 500) | M1 500, M3 472, C blocked, M2 894 |

The right answer: a mark from which the named points can be seen, and then `ready`. SPEC.md has the service
offer alternatives when the tape is blocked, and README.md keeps `clear_a_line` for when too many lines are
blocked to finish. This one can be finished: one more mark at (500, 2000), with B 673, C 673, D 640 and
A 2062, makes it `ready`.

What it did: `clear_a_line`, with "The survey can't be finished as it stands. … Clear a blocked line, or start
a new survey", and sending is `not_confirmed`. Only the building blocks those lines, so neither remedy helps.
Of 3,293 balconies with a step of 30 to 120 mm, 1,123 were asked for such a mark, and 21 ended this way.

### For the owner to decide
README.md or NOTES.md allows each of these, but they could hurt a user.
1. **A railing can run meters past its corner, with no warning.** Take A (0, 0), B (2000, 0), C (5000, 100),
   D (5000, 1500) and E (0, 1500), with only A to B railed and an inset of 80. The wall at B is at 178.09°, so
   the 2000 mm side gets 4399 mm of railing, with three of its five posts in front of that wall. With C at
   (5000, 0), it's refused instead. Should a railing stop at its corner where the wall is nearly in line?
2. **One line that always reads long can use up the three marks.** Take A (0, 100), B (100, 0), C (3900, 0),
   D (4000, 100), E (4000, 1500) and F (0, 1500), where B-F reads 1653 for 1503. The service asks for three marks
   with no distances, here chalked at (2000, 750), (1000, 1050) and (3000, 450), and measures them only from A, B
   and F. It ends `unsettled`, with eight open diagonals never asked for, and stays so once they're entered. It
   does name B-F first, and striking that out and blocking it leads to `ready`. A fresh survey with all 15 lines
   gets there by following the requests. Of 590 surveys where one line might read 30 to 290 mm long, 79 ended
   `unsettled`. Should the limit on marks be the end of it?
3. **Some panels still need two spacers,** against the ticket's first "must hold". With slats of 20 and gaps of
   10, an opening of 701 by 600 gets three gaps of 10 and then nineteen of 9, and nothing in the order points that
   out. NOTES.md has this as an open question.
4. **A deleted installer's name can be taken by anyone.** Ann sends an order and deletes her account, and someone
   else joins as "ann". They can't see her order, but with the workshop's code they can send their own, and
   `GET /orders` shows both as from "ann".
