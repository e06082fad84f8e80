# Notes

## Open questions
None.

## Rules that must always hold
1. Nothing reaches the workshop until every side is confirmed by an independent check within
   tolerance. Nor does a shape that was guessed: if my readings fit two shapes, I'm asked for more.
2. A reading that I replace or strike out stays visible, and no longer affects the shape.
3. A panel's bars and gaps add up to its length in whole millimeters, and a railing's posts and panels
   add up to its center line. With an inset of 0, that runs from corner to corner of its side.
4. No gap and no post spacing is wider than the workshop allows.
5. In a new order or a preview, the gaps between one panel's bars are all the same size, unless no one
   size can keep rules 3 and 4. Its two end gaps differ by 1 mm at most.
6. Every post's center is on the floor, and at least the inset from every railed edge, to within 2 mm.
7. No new order has a corner under 10° or over 350°, or a railing that ends at a wall over 500 mm past
   its side's corner.
8. An order doesn't change once the workshop has it. I can only withdraw it, and the workshop sees that.
   One that was sent before a rule was added still opens, with the corners, railings and gaps that it had.
   Surveys, workshops and orders from before there were insets open with an inset of 0.
9. I drill for what the workshop builds. My copy of an order is the same as theirs, and so is a preview
   if nothing changes before I send.
10. Deleting a survey never leaves its order live, unless I asked for that.
11. Only I see my surveys, and only I and the workshop that I chose see the order.
12. Once a workshop has been given its new code, no order reaches it by an earlier one.
13. If I do what the service asks, I'm never sent round in a circle: the survey becomes ready, or I'm told
    plainly that it can't be finished as it stands. I'm not told that no open line would help when one
    would, sent to clear a line if none is blocked, or asked again for a mark that I've just chalked and
    measured. README.md's limits have the one known exception.
14. Once I'm shown an outline, I'm asked for a mark only where that outline leaves a clear line to every
    point that's named.

## Other rules

### Readings and checks
- Names of points are compared without regard to case, or to spaces at either end.
- A line has one current reading, from whichever end it was measured. Striking that out doesn't bring
  back the one that it replaced.
- Blocking a line keeps its reading, if it has one. Measuring a line clears its block.
- A survey that's full is `unsettled` if it needs another reading.
- A check counts only if it's at most 8 times as uncertain as one reading. With any one reading left
  out, an angle may be 4 times as uncertain, judged at the end of its shorter side or at 2 m.
- Three lines at a corner are enough, since a fourth would put a chalk mark on every plain balcony.
- Walls are confirmed like any other side.
- A side that can't be measured is worked out from other lines. Its check is its length with the
  reading that moves it most left out, and may be only 3 times as uncertain as one reading.
- At a tolerance of 1 mm, rounding can itself be a disagreement, so a true survey may end `unsettled`.

### Folded and crossed outlines
- If one reading that's mistyped, or up to 300 mm out, could be hiding an outline with a part folded
  over, the service asks for another line. No larger error is suspected of that. Only the 48 least
  checked readings are tried, and only if the others are enough to place every point. It also asks if
  the readings also fit an outline that crosses itself, as the true one does when its corners are named
  out of order.
- An outline also counts as crossing itself if a corner is within 10 mm of a side that isn't its own.
  The side beyond a step of up to 20 mm doesn't count.
- The limits of 10° and 350° go by the angle as it's shown, to two decimals, at any tolerance, walls included.
- An outline isn't called `crossed` while scatter in the tape could account for every sharp corner, and an
  open line would firm up an angle that might be on either side of the limit. The survey is still
  `measuring`, and asks for that line.
- `say` warns that the corners may be out of order whenever a survey is `crossed`, with every
  `clear_a_line` or floor that's too thin, and with each request for a mark once the survey has two.

### Disagreements, and the limits on asking
- When readings disagree, the suspects are asked for again until their last two readings agree, and
  then so are the other lines that fit worst. If the disagreement is slight, or no one reading explains
  it, those lines get a third reading. Only then does the service ask for new lines or a mark to single
  a suspect out, or for one to be struck out.
- A side that misses its check is asked for again, and the lines that fit worst come before any mark.
- If two readings could explain a disagreement between them, and either would be over 6 times the
  tolerance out, the service asks for new lines or marks until every explanation has one line in
  common. Only then is that line struck out. That isn't waited for if the likeliest suspect has had six
  readings, and its last two differ by over twice the tolerance. Only the 24 worst-fitting readings are
  tried for each of the two. If trying them would take over about 5 seconds, nothing is struck out, and
  the service asks for new lines or marks.
- A line is struck out a second time only if it alone explains the disagreement, or is in every pair
  that does. If no reading or pair does, the worst-fitting one is struck out once. Nothing is struck out
  while the lengths agree on an outline that crosses itself.
- Before it calls a disagreement `unsettled`, the service asks for its lines in rounds, until a whole
  round has changed no length by more than the tolerance, or at all if the disagreement is slight. A
  badly fitting line that has had its six readings is struck out once instead, to be measured afresh.
- A line isn't asked for again if it's blocked or has been read six times, nor in any way once it's been
  struck out twice. It still counts if I enter it. My own strikes count toward the two, but a typo that I
  replace by entering the line again doesn't.
- The limits on asking win over getting a true tape to `ready`. If only a line that may no longer be
  asked for would help, the survey ends `unsettled` and names the lines.

### Marks
- A spare line comes before a mark if it does much good. Near the end, a quarter of the mark's good is enough.
- If the readings still fit two shapes after a mark, open lines that nothing checks come before another.
- A mark's lines have to be clear from any spot on the floor that's within 50 mm of all three of its
  distances. No such spot may be over 500 mm from the one that's meant.
- A request for a mark that gives no distances also names the latest mark, if that has a reading and
  was tried from any of its points. A request may come again if none of its mark's lines could be measured.
- No mark is asked for from a point whose lines to the last four such marks were blocked.
- If the readings agree and there can be no more marks, the service asks for each open line that might still
  finish the survey or show up a mistake, even one that seems to leave the floor. Then it ends in `unsettled`
  if a line was given up. It also does if the floor is too thin: all 24 marks are chalked, and clearing every
  blocked line on the floor wouldn't be enough. Otherwise it ends in `clear_a_line`.

### Railings
- The workshop gets each side's length as fitted to all the readings, so it may differ from the tape's.
- A center line may meet its wall right at the wall's far corner, to the nearest millimeter. The 2 mm
  for rounding don't apply there.
- The floor that a center line has to stay on is the outline as the order shows it. The line may run right
  along a wall.
- A corner post is centered where two center lines meet, and a wall post stands half its width back along
  its line. Each takes half its width from the panel beside it at any angle, so cutting the miters is
  left to the workshop.
- A side gets the fewest posts, and a panel the fewest bars, that the limits allow. Spare millimeters
  go to the first panels, one each.
- A side that's too short for its posts, or whose panels no whole number of bars can fill, makes the
  whole order fail. Posts aren't added or spaced unevenly to make wide boards fit.

### Orders and accounts
- Anyone with a workshop's current code can send it orders. An order names its installer, and stays with
  the workshop if its survey or its installer's account is deleted, or the code is replaced. A code
  stops working when its workshop's account is deleted.
- A survey counts as sent until I withdraw it, even if the workshop has deleted its order or its
  account. Deleting my account needs no withdrawal, and leaves my orders live.
- An order keeps the limits that the workshop had when it was sent, and stands if the workshop then asks
  for a larger inset.
- A preview shows the workshop's name and limits to anyone who has its code and a survey that it would
  take.
- While two of my requests for progress, for a preview or to send are running, others wait for up to
  15 seconds, and then get 429 `busy`.
