# Reviews

## 2027-01-07, at 971824a

### What was tried
Everything went through the built server, over HTTP.
- A simulated installer followed the requests on about 3,600 balconies of 19 kinds, with up to 24 corners,
  blocked lines, typos or a line that always reads long, and on 3,300 more with a step in the wall.
- About 75,000 single wrong readings, most chosen to match a folded outline, and 14,000 surveys of nonsense
  or of points that coincide. None gave a panic, and no folded outline was confirmed.
- About 20,000 previews with random walls, insets and limits, against a separate model of the center lines.
  Gaps and posts always added up.
- Strangers, repeated keys, two sends at once, a kill and restart, paging, odd names, misspelled fields,
  deleted accounts, a full survey, and large orders. Nothing was lost or shown to the wrong member.

### Bugs
**1. Beside a small step in the wall, marks are asked for where the tape can't reach, and then a survey with
true readings and no obstacle is given up.**

Input: corners A (0, 0), B (0, 2450), C (1000, 2450), D (1000, 2400), E (3700, 2400) and F (3700, 0),
clockwise, with walls from B to E and the default tolerance. Follow every request with the true length, and
block only the lines that would go through the wall.
- Enter A-B 2450, B-C 1000, C-D 50, D-E 2700, E-F 2400, A-F 3700, A-C 2646, B-D 1001, D-F 3612, A-D 2600,
  A-E 4410 and B-F 4438. Block C-E, B-E and C-F.
- The service now shows the outline, and says "Chalk a mark on the floor, with a clear line to F (about 250 mm
  away), E (about 2200 mm away), C (about 3400 mm away)". The step at D hides C from that spot, and from all
  the floor in front of D to E. It asks for three more marks like it:

| Mark | Chalked at | Lines that it then asks for |
|-|-|-|
| M1 | (3550, 200) | F 250, E 2205, C blocked, D 3368 |
| M2 | (2350, 100) | M1 1204, D 2667, C blocked, B 3323 |
| M3 | (2750, 250) | M2 427, M1 802, C blocked, F 982 |
| M4 | (3150, 500) | M1 500, M3 472, C blocked, M2 894 |

The right answer: a mark from which the named points can be seen, and then `ready`. SPEC.md has the service
offer alternatives when the tape is blocked, and README.md keeps `clear_a_line` for when too many lines are
blocked to finish. This one can be finished: one more mark at (500, 2000), with B 673, C 673, D 640 and
A 2062, makes it `ready`.

What it did: `clear_a_line`, with "The survey can't be finished as it stands. … Clear a blocked line, or start
a new survey", and sending is `not_confirmed`. Only the building blocks those lines, so neither remedy helps.
Of 3,293 balconies with a step of 30 to 120 mm, 1,123 were asked for such a mark, and 21 ended this way.

### For the owner to decide
README.md or NOTES.md allows each of these, but they could hurt a user.
1. **A railing can run meters past its corner, with no warning.** Take A (0, 0), B (2000, 0), C (5000, 100),
   D (5000, 1500) and E (0, 1500), with only A to B railed and an inset of 80. The wall at B is at 178.09°, so
   the 2000 mm side gets 4399 mm of railing, with three of its five posts in front of that wall. With C at
   (5000, 0), it's refused instead. Should a railing stop at its corner where the wall is nearly in line?
2. **One line that always reads long can use up the three marks.** Take A (0, 100), B (100, 0), C (3900, 0),
   D (4000, 100), E (4000, 1500) and F (0, 1500), where B-F reads 1653 for 1503. The service asks for three marks
   with no distances, here chalked at (2000, 750), (1000, 1050) and (3000, 450), and measures them only from A, B
   and F. It ends `unsettled`, with eight open diagonals never asked for, and stays so once they're entered. It
   does name B-F first, and striking that out and blocking it leads to `ready`. A fresh survey with all 15 lines
   gets there by following the requests. Of 590 surveys where one line might read 30 to 290 mm long, 79 ended
   `unsettled`. Should the limit on marks be the end of it?
3. **Some panels still need two spacers,** against the ticket's first "must hold". With slats of 20 and gaps of
   10, an opening of 701 by 600 gets three gaps of 10 and then nineteen of 9, and nothing in the order points that
   out. NOTES.md has this as an open question.
4. **A deleted installer's name can be taken by anyone.** Ann sends an order and deletes her account, and someone
   else joins as "ann". They can't see her order, but with the workshop's code they can send their own, and
   `GET /orders` shows both as from "ann".

## 2027-01-07, at 02c3c18

### What was tried
Everything went through the built server, over HTTP, and looked where the review above didn't.
- A simulated installer followed the requests on about 10,000 balconies: curved fronts, rings, narrow walkways
  around a building, Juliet balconies, piers, doorways and corners in a straight line. The tape was exact or up
  to 2 mm out, with and without typos and blocked lines. There was no panic, and no folded outline was confirmed.
- Data that was written by 604df06, e07f868 and 01dccdf, alone and one after another. Every survey and order
  opened with the readings, posts and gaps that it had, also after a second restart.
- A data file that was cut short, emptied or had a bit flipped, and a second server on one folder. Each time the
  server refused to start.
- One key for a preview and a send, odd numbers in bodies and paths, and 60 full surveys through a restart and
  their account's deletion. Nothing was wrong.
- The time for one request. The largest survey took 1.3 s alone, and eight kinds with 24 corners under 1 s.
  The slowest was 13 s, on a curved front, while four simulations shared the machine.

### Bugs
All three give up on a survey that has true readings and no blocked line. README.md says that such a survey ends
`ready`. No wrong order comes of them. Each has the default tolerance, and corners that go counterclockwise.

**1. A curved front is refused as "too sharp" at a corner of 22°, and its open diagonals are never asked for.**

Input: A (0, 0), B (300, -121), C (600, -208), D (900, -260), E (1200, -277), F (1500, -260), G (1800, -208),
H (2100, -121) and I (2400, 0). Follow the requests, which ask for these lines, and then for each again:
A-B 323, B-C 312, C-D 304, D-E 300, E-F 300, F-G 304, G-H 312, H-I 323, A-I 2400, A-C 635, B-D 616, C-E 604,
D-F 600, E-G 604 and F-H 616.

The right answer: a request for another line, and in the end `ready`. The sharpest corners, A and I, are 21.97°,
and NOTES.md refuses only those under 10°. SPEC.md has the service ask for diagonals until the shape is fixed, and
21 are still open. Enter A-E 1232 unasked, and following the requests does end `ready`, with 21.91° at A.

What it did: the status is `crossed`, with "The outline crosses or touches itself, or is too sharp at A (under 10°
or over 350°)". After 31 readings it ends `unsettled`, with all 15 lines "in doubt", and sending is
`not_confirmed`. None of the remedies that it names is to measure a new line.

With readings true to the nearest millimeter, 59 of 400 evenly divided curves ended so, with true corners of 12° to
34°, and so did 5 of 150 unevenly divided ones. It wasn't seen with 1 or 2 mm of random scatter in the tape.

**2. A shallow bay or a narrow walkway uses up all 24 marks, and is then told "No open line would help", though
one would.**

Input: A (0, 0), B (1667, -356), C (3333, -356) and D (5000, 0). Follow every request with the true length, to the
nearest millimeter, and chalk the marks where it asks, which is at:

    M1  (2902, -21)   (2378, -19)   (1176, -236)  (3766, -229)  (1692, -5)    (3517, -268)
    M7  (1629, -263)  (654, -63)    (741, -133)   (3948, -137)  (3403, -271)  (494, -95)
    M13 (4548, -42)   (4365, -112)  (2676, -16)   (1827, -322)  (4044, -26)   (4201, -7)
    M19 (1131, -37)   (2508, -84)   (4700, -31)   (1037, -186)  (2270, -99)   (2455, -255)

The right answer: a request for an open line, and then `ready`. README.md keeps `clear_a_line` for when "too many
lines are blocked to finish", and here none is. Enter A-M16 1855 at the end, and the survey is sent with a 201.

What it did: after 24 marks and 113 readings, `clear_a_line`, with "No open line would help, and there's no room for
another mark. Clear a blocked line, or start a new survey". All four sides show as `confirmed`, but sending is
`not_confirmed`. Starting again seldom helps, since 10 of 12 tries with slightly different marks ended the same way.
So did 9 of 12 on an L-shaped walkway that's 600 mm wide, with arms of 8 m.

**3. The same mark is asked for 17 times in a row.**

Input: a walkway with A (0, 0), B (10000, 0), C (10000, 800), D (800, 800), E (800, 10000) and F (0, 10000).
Follow the requests as in bug 2, with M1 to M7 at (299, 314), (9590, 289), (227, 9523), (8884, 251), (252, 8987),
(813, 317) and (221, 930). It then asks for a mark "with a clear line to D (about 950 mm away), M1 (about 1250 mm
away), A (about 1550 mm away)". Chalk it at (1542, 195), and enter the three lines that it asks for: D 957, M1 1249
and A 1554. Do the same, there or within 20 mm, whenever it asks again.

The right answer: a different request once that one has been carried out. Rule 8 in NOTES.md says "If I do what
the service asks, I'm never sent round in a circle".

What it did: it gave that request, word for word, for each of M8 to M24, and then the `clear_a_line` of bug 2. The
words also fit (195, 1542), in the other arm, and a mark there does get a new request. But nothing tells the
installer which of the two is meant, or that the first was no use.

### For the owner to decide
README.md or NOTES.md allows each of these, but they could hurt a user.
1. **A post can stand partly inside a slanting wall, with no warning.** Take A (0, 0), B (4000, 0) and C (0, 1100),
   with only A to B railed, no inset and posts of 40. The last post is at 3980, where the wall is about 5 mm from
   its center. Should a post stand further back from a wall that isn't square?
2. **Ordinary scatter can leave a U-shaped walkway over 40 mm out of shape.** On one that's about 10.6 m by 8.9 m
   and 1.2 m wide, with no reading over 2.5 mm out, two corners were confirmed 44 mm from their true distance apart.
   No side was over 3 mm out, and no angle 0.2°. README.md gives 27 to 33 mm, and only where two lines read long.
   Should distances across the outline be held to a limit too?
