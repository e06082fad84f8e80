# Measuring for a Railing

An HTTP service that guides an installer through measuring a balcony. It asks for sides and diagonals
until the shape is fixed, asks for spare lengths as checks, and says which length to measure again
when they disagree. Once every side is confirmed, a workshop gets the corner angles, post positions
and a cutting list to its own limits. The railing can stand in from the slab's edge, and the installer
sees the same post positions, to drill by. [NOTES.md](NOTES.md) has the rules.

## Running it

    stet build
    tmp/main

It listens on `HOST` and `PORT` (127.0.0.1:8080), and keeps its data in the folder `DATA` (data).

## A balcony, from start to finish

This needs curl and Python. Bo has a workshop, and Ann measures.

```sh
url=http://127.0.0.1:8080
field() { python3 -c "import json, sys; print(json.load(sys.stdin)$1)"; }
join() { curl -s $url/join --json "{\"name\": \"$1\", \"password\": \"a long password\"}" | field "['token']"; }
ann="Authorization: Bearer $(join ann)"
bo="Authorization: Bearer $(join bo)"

code=$(curl -s -X PUT $url/workshop -H "$bo" --json '{"name": "Forge", "limits": {
  "max_post_spacing_mm": 1200, "max_gap_mm": 99, "post_width_mm": 40, "bar_width_mm": 12,
  "post_length_mm": 1100, "bar_length_mm": 950}}' | field "['code']")

survey=$url/surveys/$(curl -s $url/surveys -H "$ann" --json '{"name": "Flat 4",
  "corners": ["A", "B", "C", "D"], "direction": "clockwise",
  "walls": [{"from": "D", "to": "A"}], "inset_mm": 80}' | field "['id']")

measure() {
  curl -s -o /dev/null $survey/readings -H "$ann" --json "{\"from\": \"$1\", \"to\": \"$2\", \"mm\": $3}"
  curl -s $survey/progress -H "$ann" | field "['next']['say']"
}
measure A B 3200  # Measure from B to C.
measure B C 1842  # Measure from C to D.
measure C D 3090  # Measure from A to D.
measure A D 1531  # Measure from A to C.
measure A C 3462  # Measure from B to D.
measure B D 3511  # Measure from B to C again.
measure B C 1482  # Every side is confirmed.

address="{\"workshop\": \"$code\"}"
curl -s $survey/preview -H "$ann" --json "$address" | field "['railings'][0]['posts_mm']"  # [22, 1054, 2085, 3116]

order=$(curl -s $survey/send -H "$ann" --json "$address" | field "['order']")
curl -s $url/orders/$order -H "$bo"
curl -s $survey/order -H "$ann"  # Ann's copy is the same.
```

## Routes

Lengths are whole millimeters, and angles are degrees on the floor's side of a corner. Any member can
be an installer, a workshop or both. A write may carry an `Idempotency-Key`. Lists are newest first,
and take `?limit=` and `?from=`, which is the `next` of the page before.

| Route | Body | What it does |
|-|-|-|
| `POST /join`, `/login` | `name`, `password` | Returns a `token`. `POST /logout` ends it, and `DELETE /me` deletes the account |
| `POST /surveys` | `name`, `corners`, `direction`, and optionally `walls`, `tolerance_mm`, `inset_mm` | Corners go in order, `clockwise` or `counterclockwise` as seen from above. Walls get no railing |
| `GET /surveys`, `/surveys/:id` | | A survey lists every reading, as `current`, `replaced` or `struck_out` |
| `GET /surveys/:id/progress` | | `status`, the `next` request, any `suspects`, and the `corners` and `sides` once the shape is fixed |
| `POST /surveys/:id/readings` | `from`, `to`, `mm` | Adds a reading, which replaces the line's last one |
| `POST /surveys/:id/readings/:number/strike-out` | | Takes a reading out of the shape |
| `PUT /surveys/:id/blocked` | `from`, `to`, `blocked` | Says whether something blocks the tape |
| `POST /surveys/:id/marks` | `name` | Adds a chalk mark on the floor, to measure from |
| `PUT /surveys/:id/tolerance` | `tolerance_mm` | |
| `PUT /surveys/:id/inset` | `inset_mm` | How far in from the slab's edge the railing stands, from 0 to 500. It's 0 unless it's given |
| `POST /surveys/:id/send` | `workshop`, its code | Makes an order, and locks the survey. The workshop's limits can give 409 `tolerance_too_loose`, then `inset_too_small`, and then `does_not_fit`, which names the first side that can't be railed |
| `POST /surveys/:id/preview` | The same | Gives the order that sending would make, without `id`, `status` and `sent_at` and with `workshop_name`, or else sending's refusal. It stores nothing |
| `GET /surveys/:id/order` | | The installer's copy of the order. It's 409 `not_sent` unless the survey is sent, and 410 `order_gone` if the workshop has deleted the order or its account |
| `POST /surveys/:id/withdraw` | | Marks the order as withdrawn, and unlocks the survey |
| `DELETE /surveys/:id` | | A sent survey gets 409 `sent`. Withdraw it first, or for a finished job add `?keep_order=true`, which leaves its order standing for good |
| `PUT /workshop`, `GET /workshop` | `name`, `limits`, and optionally `max_tolerance_mm`, `min_inset_mm` | Returns the `code` to give to installers, which a `PUT` keeps. The least inset is from 0 to 500, and 0 if it's left out |
| `POST /workshop/code` | | Gives the workshop a new code, and returns it as `GET /workshop` does. Any earlier code is then `unknown_workshop` |
| `GET /orders`, `/orders/:id` | | The workshop's orders, with `inset_mm`, `corners`, `sides`, `railings` and the `cutting_list` |
| `DELETE /orders/:id` | | |

A survey's `status` is `measuring`, `checking`, `disagreeing`, `crossed` (the outline crosses or touches
itself, or has an angle under 10° or over 350°, which `say` names) or `ready`. `next.action` is `measure`
or `measure_again`, with `alternatives`; `add_mark`, with `anchors` that say where; or `strike_out`.
Following those requests always ends in one of these:
- `send`: the survey is ready.
- `unsettled`: the readings can't settle a doubt, and `say` names the lines and what can be done. Or the
  floor is too thin to confirm, and `say` tells you that.
- `clear_a_line`: the readings agree, and no open line would help, but a blocked one may. Corners that are named
  out of order can cause that too.

After either of the last two, sending is refused as `not_confirmed`. The installer can still enter,
strike out and unblock lines, or change the tolerance, and the survey goes on from there.

A request for a mark gives each distance to the nearest 50 mm, if there's a shape to go by. Once an outline
is shown, that outline leaves a clear line from the mark to every point that's named.

**Some floors are too thin to confirm,** since lengths along a narrow floor say little about its angles. It
takes all 24 marks, and often 150 to 300 requests, to find that out. With a true tape, the limit is about:
- 500 mm wide for an L-shaped walkway with arms of 5 to 12 m. At 600 mm nearly all get ready, and at 400 none did.
- 200 mm wide for a straight strip with a corner along one edge. A plain rectangle can be far narrower.
- 150 mm deep for a curved front that meets its wall at under 15°.

In an order, `corners` and `sides` describe the slab's edge. A railing's center line runs parallel to
its side, the inset in, until it meets the next center line or a wall. Positions are measured along the
edge from the side's first corner, and then square in by the inset. The line runs from `start_mm` to
`end_mm`, which may be negative or past the side's end, and `length_mm` is their difference. `posts_mm`
has each post's center, so a corner post is in both of its sides. A panel is the clear space between two
posts, and has two rails.

One spacer block sets a panel's bars. The spacer is the panel's length less its bars, shared equally among
its gaps and rounded down. The spare millimeters go half to each end gap, and an odd one to the first. So
with bars of 12 and gaps of up to 99, a panel of 992 has `gaps_mm` of 90, eight of 88, and 90. A panel with
no bars has one gap, and one with one bar has just its end gaps. There are three exceptions:
- No gap may be wider than the workshop allows. If an end gap would be, the spacer is rounded up, and the end
  gaps share what's left. So a panel of 1091 has 96, eight of 99, and 95, and not 100, eight of 98, and 99.
- If that leaves under 1 mm for an end gap, no one spacer can set the panel, and the spare millimeters go to
  the first gaps, one each. That can only happen if bars are at least as wide as the widest gap.
- An order that was sent before panels had one spacer keeps its spare millimeters in the first gaps.

With an inset above 0, a side is `does_not_fit` in these cases, and a smaller inset may help:
- What's left of it can't be laid out.
- Its center line misses the wall that it should end at. It has to meet that wall between the wall's own
  corners, so a wall at 180° or more is always missed.
- Its center line ends at a wall over 500 mm past the side's corner, by `start_mm` or `end_mm`, as it can
  where the wall is nearly in line with the side. An order that was sent before this limit is shown as it was.
- Some of its center line is off the floor, or nearer than the inset to another railed side, by over 2 mm.

**Nothing keeps two railings apart,** since those limits keep a center line from the other edges, and not
from the other center lines. On a strip 900 mm wide that's railed along both sides, an inset of 450 puts
both railings on one line, and 452 is the first that's refused. Look for that in the preview.

**No room is kept for a post's width beside a slanting wall.** A wall post stands half its width back along
its center line at any angle, so part of it may be inside a wall that isn't square.

One disagreement gets three marks at most, and is then `unsettled`, even if some lines were never asked for.

A deleted member's name can be taken again. The new member sees none of the old one's surveys or orders, but
a workshop's list shows both under that name.

A survey holds 24 corners, 24 marks and 1,000 readings of up to 100 m. A member can keep 2,000
surveys, and a workshop 20,000 orders. The largest survey takes about 2 seconds to assess, and
one with over 20 corners and two wrong lines up to about 10. Nonsense can take over 20, so a member
has only two requests for progress, for a preview or to send running at once.

## What's proved, and what isn't

The proofs hold for every call that returns. They start from what's stored, and end at what's about to be
shown. So these are only tested, for every rule below: that a reading, a strike-out or a setting is stored
as it was entered, that each route shows the right survey or order, and the wording and JSON of a reply.

Proved about readings:
- No route erases or rewrites a reading, renames its points or brings it back, short of deleting the
  whole survey. A new reading marks its line's earlier one as replaced, and the survey lists them all.
- Replaced and struck-out readings don't affect the confirmed outline. Nor does the inset.
- The service never asks in any way for a line that has been struck out twice. Nor does it ask for a
  reading of a blocked line, or for a repeat of one that has six readings.
- It never ends in `clear_a_line` unless some line is blocked. That clearing one would help is only tested.

Proved about checks:
- Every side of an order has a check. Its fitted length is within tolerance of that check, and so is its
  current reading, if it has one.
- A side's check comes from fitting the shape again without that side's reading, or without one other
  reading if it has none. **That the remaining readings are enough to check the side is only tested.** The
  new fit starts from the old one, so with too few it would simply agree. Its arithmetic, and the choice of
  that other reading, are only tested too.
- No new order has an angle under 10° or over 350°. That any wider corner is accepted, and that an older
  order with a sharper one is still shown, is only tested.

Proved about sending:
- An order is filed only with the workshop whose current code was given, and whose account still exists.
  It has the survey's confirmed outline, corners, walls and inset, and that workshop's limits. The tolerance
  and the inset are ones that the workshop accepts. That a ready survey's send is accepted and saved is only
  tested.
- No new order has a railing that ends at a wall over 500 mm past its side's corners. That one within the
  limit is accepted, and that an older order beyond it is still shown, is only tested.
- A new order locks its survey. A locked survey can be deleted but not changed, and reopens only if its
  order is withdrawn or deleted.
- A preview makes its order just as sending does, but is marked not to be saved. A preview, the workshop's
  copy and the installer's all show an order's contents alike.
- No route alters a stored order, except that its installer can withdraw it and its workshop can delete it.
  But its railings are laid out whenever it's shown, so only tests keep a new version of the service from
  laying them out differently.
- Nobody changes another member's survey or workshop. A survey is read only for its installer, and an order
  only for its workshop or its installer. That trusts sign-in and the store.

Proved about what an order shows:
- It has its outline's corners, angles and side lengths, and says if it was withdrawn.
- Each side but a wall has one railing. Its posts and panels fill its center line exactly, with no post
  beyond its ends and no spacing over the workshop's limit. With an inset of 0, that line is the whole
  side. Where it ends with any other inset is only tested.
- Each panel's bars and gaps add up to its length, and every gap is from 1 mm to the limit.
- In a new order or a preview, a panel's end gaps differ by 1 mm at most. The gaps between its bars are all
  the same if any one spacer could keep every gap from 1 mm to the limit, and one always can if bars are
  narrower than the widest gap. The spacer is the equal share rounded down, unless only rounding up will do.
  Which gaps get the spare millimeters where no spacer will do is only tested.
- The cutting list has two rails for each panel that's shown, all those panels' bars, a post for each
  panel and for each start at a wall, and no other pieces. That this is one post for each position
  that's shown is only tested.

Proved about laying out one side, though only tests show that an order gets just this layout, and that no
side is refused without cause:
- It has the fewest posts that keep within the spacing, evenly spread, however the gaps are shared. That the
  sharing changes no count of bars and no refusal is only tested.
- There's always a layout if the center line has room for two posts and a gap, and bars are narrower than
  the widest gap.

Checked at run time:
- Whenever an outline is confirmed, that its corners are as far apart as its sides are long, to 2 mm,
  and turn by its angles in the survey's direction. It's proved that none is confirmed without that.
- Whenever an order is made with an inset, that each center line, and so each post's center, is on the
  floor and the inset from every railed side, to 2 mm on the outline as it's shown. It's proved that no
  order is made without passing that check. The check's own geometry is only tested.
- That no change gives a workshop an earlier code back.
- The limits on a member's surveys and a workshop's orders.

Only tested:
- All of the geometry: finding the shape and its rivals, the checks, the angles, the choice of the next
  line and the ranking of suspects. A simulated installer follows the service's requests on nine kinds
  of balcony, with obstacles, typos, one or two lines that always read long and two corners that
  traded names, and the result is compared with the true shape.
- That the requests come to an end, and that the end is `ready` if the tape reads true from some point
  on and the lines are open. The simulated installer tries that with typos, a bent line, blocked marks
  and a tape that never reads the same twice. NOTES.md has the exceptions, and a floor that's too thin is one.
- That no open line would help when the service says so, that a mark can see the points that its request
  names, and that it isn't asked for again once it's measured. That a shallow curve isn't called too sharp.
- The inset's geometry, on chosen floors and on random ones, against a slow model that intersects
  the lines and walks along them. That the inset changes no request, and which refusal comes first.
- That the installer hears that the corners may be out of order before a fourth mark is asked for.
- That deleting a sent survey takes `keep_order`, and that `POST /workshop/code` replaces the code.
- That no count or refusal gives away someone else's survey.
- Crashes, retries, requests at the same time, and the largest survey.
- That one member's heavy requests leave room for another's. Several accounts together can still fill
  the server. That a large survey is answered in time is also tried by slow/large_surveys.stet.

## How large a mistake can pass

One wrong reading can pass if it's small: **a side can be about 20 mm out and still be confirmed,** at
the default tolerance and with 2 mm of ordinary scatter in the tape. A side's check comes from the
other readings, and may magnify their scatter up to 8 times. So the limit is about the tolerance plus
8 times the scatter, and more on an unlucky day. It depends on:
- The tolerance, and how well the other lines were read. With those exact, it's under 10 mm.
- The shape. A short side that's checked only by long lines, as at the end of a narrow balcony, is the
  worst. More spare lines, and marks near that side, bring the limit down.

For example, A-B 1247, B-C 2648, C-D 1229, A-D 2629, A-C 2909 and B-D 2918 are `ready`, even if C-D is
truly 1210 and the rest are within 3 mm. In 160 simulated surveys with readings up to 3 mm out, the
largest error that could hide in a side was typically 8 mm, over 24 mm in one survey in twenty, and
38 mm at worst. A diagonal or a line to a mark can be further out if little rests on it, but there it
left no side more than 5 mm out.

**Distances across the outline aren't checked,** only its sides and angles. On a U-shaped walkway of about
10.6 m by 8.9 m, ordinary scatter has left two corners 44 mm from their true distance apart, with no side
over 3 mm out.

Several wrong readings that happen to agree with one another, as from a tape that stretches, can pass at
any size. Two lines that always read 60 mm long did so in 6 of 540 simulated surveys. Each was
four-sided, and nothing had been struck out, but it can happen at any corner that has just three lines,
and once left a side 61 mm out on a balcony with 20 corners.
In four others, all U-shaped, two corners were 27 to 33 mm from their true distance apart, though no
side was more than 7 mm out.

So can one reading that's over 300 mm out and no slip of the finger, if it happens to match the outline
with a corner folded over. That happened in 1 of 432 simulated surveys with obstacles and many blunders.

Lengths can't always show that corners are named out of order. That's noticed only if the outline then
crosses or touches itself, or has an angle under 10° or over 350°. So **a real corner that sharp is
refused, and traded names that leave a believable outline still pass.**
