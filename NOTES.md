# Notes

## Open questions
The spec and its tickets are silent on these. Each says what the service does until the owner decides otherwise.

- **Which wins, when a true tape can't help without asking for a line that's been given up?** The limit
  on asking. If I enter a wrong length for a line that's been struck out twice, or my tape only reads
  true after the service has used up what it may ask, the survey ends `unsettled` and names the lines.
- **Do my own strikes count toward the two?** Yes, since a survey doesn't record who wanted one. A typo
  that I replace by entering the line again counts for nothing.
- **Must a true tape get to `ready` at a tolerance of 1 mm?** It usually does. But rounding to
  whole millimeters can itself be a disagreement there, and about one survey in 15 ends `unsettled`.
- **Should any error at all in a side be suspected of hiding a fold?** Only a typo or an error of up to
  300 mm is. In one simulated survey, a side that was entered at three times its length matched a folded
  corner, and was confirmed. Ruling that out would take about 4% more requests, and more chalk marks.
- **Should every corner need a fourth line?** Three are enough, so two of them that both read long can
  agree, and be confirmed. That's commonest on four-sided balconies, where a fourth always takes a chalk
  mark, but it also let a side through 61 mm out on one with 20 corners.
- **What if bars that are wider than the gaps can't fill a side's panels?** The order is refused as
  `does_not_fit`. With 140 mm boards and 10 mm gaps, that happens to a side of 3,400 mm between two
  corner posts. It could have its usual three panels if they were uneven, or seven even ones.
- **Should a workshop be able to change its code, or turn an installer away?** It can't. One installer
  who sends and withdraws over and over can fill its 20,000 orders in 15 seconds. Everyone else is then
  refused until the workshop deletes some, one at a time.
- **Should a very sharp corner be refused?** Only one that brings a corner within 10 mm of another side
  is. So two corners that trade names along a front that's bowed by 20 mm give a confirmed 0.6° corner.
- **Should I be able to delete a survey that a workshop has?** I can, and its order then stands, with no
  way left to withdraw it.

## Rules that must always hold
1. Nothing reaches the workshop until every side is confirmed by an independent check within
   tolerance.
2. A reading that I replace or strike out stays visible, and no longer affects the shape.
3. A panel's bars and gaps add up to its length in whole millimeters, and a side's posts and panels
   add up to the side.
4. No gap and no post spacing is wider than the workshop allows.
5. The workshop never gets a shape that was guessed: if my readings fit two shapes, I'm asked for
   more.
6. An order doesn't change once the workshop has it. I can only withdraw it, and the workshop sees
   that.
7. Only I see my surveys, and only the workshop that I chose sees the order.
8. If I do what the service asks, I'm never sent round in a circle: the survey becomes ready, or I'm
   told plainly that it can't be finished as it stands.

## Other rules
- Measuring a side twice is no independent check. A side's check is the length that the *other* lines
  give for it, so a triangular or very narrow balcony needs a chalk mark on the floor.
- The tolerance is 5 mm, unless the survey sets another from 1 to 25. A workshop says what the loosest
  is that it accepts.
- The railing's center line is the measured outline, with no inset from the slab's edge.
- Names of points are compared without regard to case, or to spaces at either end.
- A line has one current reading, from whichever end it was measured. Striking that out doesn't bring
  back the one that it replaced.
- A check counts only if it's at most 8 times as uncertain as one reading. With any one reading left
  out, an angle may be 4 times as uncertain, judged at the end of its shorter side or at 2 m.
- Walls are confirmed like any other side.
- A side that can't be measured is worked out from other lines. Its check is its length with the
  reading that moves it most left out, and may be only 3 times as uncertain as one reading.
- The workshop gets each side's length as fitted to all the readings, so it may differ from the tape's.
- Blocking a line keeps its reading, if it has one. Measuring a line clears its block.
- If one reading that's mistyped, or up to 300 mm out, could be hiding an outline with a part folded
  over, the service asks for another line. Only the 48 least checked readings are tried, and only if the
  others are enough to place every point. It also asks if the readings also fit an outline that crosses
  itself, as the true one does when its corners are named out of order.
- An outline also counts as crossing itself if a corner is within 10 mm of a side that isn't its own.
  The side beyond a step of up to 20 mm doesn't count.
- A post at a corner is centered on it, and one at a wall stands against the wall. Each takes half its
  width from the panel beside it at any angle, so cutting the miters is left to the workshop.
- A side gets the fewest posts, and a panel the fewest bars, that the limits allow. Spare millimeters
  go to the first panels and gaps, one each.
- A side that's too short for its posts, or whose panels no whole number of bars can fill, makes the
  whole order fail.
- Anyone with a workshop's code can send it orders. An order names its installer, and stays with the
  workshop if its survey or its installer's account is deleted. A code stops working when its
  workshop's account is deleted.
- An order keeps the limits that the workshop had when it was sent.
- When readings disagree, the suspects are asked for again until their last two readings agree, and
  then so are the other lines that fit worst. If the disagreement is slight, or no one reading explains
  it, those lines get a third reading. Only then does the service ask for new lines or a mark to single
  a suspect out, or for one to be struck out.
- A side that misses its check is asked for again, and the lines that fit worst come before any mark.
- A line isn't asked for again if it's blocked, or has been read six times.
- A line that's been struck out twice isn't asked for in any way. It counts like any other if I enter
  it again.
- If two readings could explain a disagreement between them, and either would be over 6 times the
  tolerance out, the service asks for new lines or marks until every explanation has one line in
  common. Only then is that line struck out. That isn't waited for if the likeliest suspect has had six
  readings, and its last two differ by over twice the tolerance. Only the 24 worst-fitting readings are
  tried for each of the two. If trying them would take over about 5 seconds, nothing is struck out, and
  the service asks for new lines or marks.
- A line is struck out a second time only if it alone explains the disagreement, or is in every pair
  that does. If no reading or pair does, the worst-fitting one is struck out once. Nothing is struck out
  while the lengths agree on an outline that crosses itself.
- One disagreement gets three marks at most. No mark is asked for from a point whose lines to the last
  four such marks were blocked. If the readings agree and no line was given up, that ends in
  `clear_a_line`, and otherwise in `unsettled`.
- Before it calls a disagreement `unsettled`, the service asks for its lines in rounds, until a whole
  round has changed no length by more than the tolerance, or at all if the disagreement is slight. A
  badly fitting line that has had its six readings is struck out once instead, to be measured afresh.
- Two of my requests for progress or to send are worked out at a time. Others wait for up to 15 seconds,
  and then get 429 `busy`.
- A survey that's full is `unsettled` if it needs another reading.
