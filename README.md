# Measuring for a Railing

This HTTP service guides an installer through measuring a balcony, so that no railing is cut from a wrong
length. It asks for sides and diagonals until the shape is fixed, and says which one to measure again when
they disagree. A workshop then gets the corner angles, the post positions and a cutting list to its own
limits, and the installer sees the same positions, to drill by.

- A **survey** is all that's entered about one balcony. A **reading** is the measured length of one line, and
  a **mark** is a spot that's chalked on the floor to measure from.
- A side's **check** is the length that the other lines give for it. Measuring the side twice is no check,
  so a triangular or very narrow balcony needs a mark.
- The **tolerance** is how far a side may be from its check and still be **confirmed**. It's 5 mm, unless the
  survey sets another from 1 to 25, and each workshop says what the loosest is that it accepts.
- Once every side is confirmed, the survey can be sent to a workshop as an **order**.

[NOTES.md](NOTES.md) has the finer rules, and [AGENTS.md](AGENTS.md) says where things are in the code.

## Running it

    stet build
    tmp/main

It listens on `HOST` and `PORT` (127.0.0.1:8080), and keeps its data in the folder `DATA` (data).

## A balcony, from start to finish

This needs curl and Python. Bo has a workshop, and Ann measures.

```sh
url=http://127.0.0.1:8080
field() { python3 -c "import json, sys; print(json.load(sys.stdin)$1)"; }
join() { curl -s $url/join --json "{\"name\": \"$1\", \"password\": \"a long password\"}" | field "['token']"; }
ann="Authorization: Bearer $(join ann)"
bo="Authorization: Bearer $(join bo)"

code=$(curl -s -X PUT $url/workshop -H "$bo" --json '{"name": "Forge", "limits": {
  "max_post_spacing_mm": 1200, "max_gap_mm": 99, "post_width_mm": 40, "bar_width_mm": 12,
  "post_length_mm": 1100, "bar_length_mm": 950}}' | field "['code']")

survey=$url/surveys/$(curl -s $url/surveys -H "$ann" --json '{"name": "Flat 4",
  "corners": ["A", "B", "C", "D"], "direction": "clockwise",
  "walls": [{"from": "D", "to": "A"}], "inset_mm": 80}' | field "['id']")

measure() {
  curl -s -o /dev/null $survey/readings -H "$ann" --json "{\"from\": \"$1\", \"to\": \"$2\", \"mm\": $3}"
  curl -s $survey/progress -H "$ann" | field "['next']['say']"
}
measure A B 3200  # Measure from B to C.
measure B C 1842  # Measure from C to D.
measure C D 3090  # Measure from A to D.
measure A D 1531  # Measure from A to C.
measure A C 3462  # Measure from B to D.
measure B D 3511  # Measure from B to C again.
measure B C 1482  # Every side is confirmed.

address="{\"workshop\": \"$code\"}"
curl -s $survey/preview -H "$ann" --json "$address" | field "['railings'][0]['posts_mm']"  # [22, 1054, 2085, 3116]

order=$(curl -s $survey/send -H "$ann" --json "$address" | field "['order']")
curl -s $url/orders/$order -H "$bo"
curl -s $survey/order -H "$ann"  # Ann's copy is the same.
```

## Routes

Lengths are whole millimeters, and angles are degrees on the floor's side of a corner. Any member can
be an installer, a workshop or both. A write may carry an `Idempotency-Key`. Lists are newest first,
and take `?limit=`, from 1 to 200, and `?from=`, which is the `next` of the page before.

| Route | Body | What it does |
|-|-|-|
| `POST /join`, `/login` | `name`, `password` | Returns a `token`. `POST /logout` ends it, and `DELETE /me` deletes the account |
| `POST /surveys` | `name`, `corners`, `direction`, and optionally `walls`, `tolerance_mm`, `inset_mm` | Corners go in order, `clockwise` or `counterclockwise` as seen from above. Walls get no railing |
| `GET /surveys`, `/surveys/:id` | | A survey lists every reading, as `current`, `replaced` or `struck_out` |
| `GET /surveys/:id/progress` | | `status`, the `next` request, any `suspects`, and the `corners` and `sides` once the shape is fixed |
| `POST /surveys/:id/readings` | `from`, `to`, `mm` | Adds a reading, which replaces the line's last one |
| `POST /surveys/:id/readings/:number/strike-out` | | Takes a reading out of the shape |
| `PUT /surveys/:id/blocked` | `from`, `to`, `blocked` | Says whether something blocks the tape |
| `POST /surveys/:id/marks` | `name` | Adds a chalk mark on the floor, to measure from |
| `PUT /surveys/:id/tolerance` | `tolerance_mm` | Sets the tolerance |
| `PUT /surveys/:id/inset` | `inset_mm` | How far in from the slab's edge the railing stands, from 0 to 500. It's 0 unless it's given |
| `POST /surveys/:id/send` | `workshop`, its code | Makes an order, and locks the survey. The workshop's limits can give 409 `tolerance_too_loose`, then `inset_too_small`, and then `does_not_fit`, which names the first side that can't be railed |
| `POST /surveys/:id/preview` | The same | Gives the order that sending would make, without `id`, `status` and `sent_at` and with `workshop_name`, or else sending's refusal. It stores nothing |
| `GET /surveys/:id/order` | | The installer's copy of the order. It's 409 `not_sent` unless the survey is sent, and 410 `order_gone` if the workshop has deleted the order or its account |
| `POST /surveys/:id/withdraw` | | Marks the order as withdrawn, and unlocks the survey |
| `DELETE /surveys/:id` | | A sent survey gets 409 `sent`. Withdraw it first, or for a finished job add `?keep_order=true`, which leaves its order standing for good |
| `PUT /workshop`, `GET /workshop` | `name`, `limits`, and optionally `max_tolerance_mm`, `min_inset_mm` | Returns the `code` to give to installers, which a `PUT` keeps. The least inset is from 0 to 500, and 0 if it's left out |
| `POST /workshop/code` | | Gives the workshop a new code, and returns it as `GET /workshop` does. Any earlier code is then `unknown_workshop` |
| `GET /orders`, `/orders/:id` | | The workshop's orders, with `inset_mm`, `corners`, `sides`, `railings` and the `cutting_list` |
| `DELETE /orders/:id` | | Deletes one of the workshop's orders |
| `GET /healthz` | | Gives 200, and needs no token |

## Following the requests

A survey's `status` is `measuring`, `checking`, `disagreeing`, `crossed` or `ready`. It's `crossed` if the
outline crosses or touches itself, or has an angle under 10° or over 350°, which `say` names.

`next.action` is `measure` or `measure_again`, with `alternatives`; `strike_out`; or `add_mark`, with
`anchors` that say where. Their distances are to the nearest 50 mm, if there's a shape to go by. The
requests end in one of these:
- `send` means that the survey is ready.
- `unsettled` means that the readings can't settle a doubt, and `say` names the lines and what can be done.
  Or else the floor is too thin to confirm, and `say` tells you that.
- `clear_a_line` means that the readings agree and no open line would help, but a blocked one may. Corners
  that are named out of order can cause that too.

After either of the last two, sending is refused as `not_confirmed`. The installer can still enter,
strike out and unblock lines, or change the tolerance, and the survey goes on from there.

## Reading an order

`corners` and `sides` describe the slab's edge. A railing's center line runs parallel to its side, the inset
in, until it meets the next center line or a wall. Positions are measured along the edge from the side's
first corner, and then square in by the inset. The line runs from `start_mm` to `end_mm`, which may be
negative or past the side's end, and `length_mm` is their difference. `posts_mm` has each post's center, so
a corner post is in both of its sides. A panel is the clear space between two posts, and has two rails.

One spacer block sets a panel's bars. The spacer is the panel's length less its bars, shared equally among
its gaps and rounded down. The spare millimeters go half to each end gap, and an odd one to the first. So
with bars of 12 and gaps of up to 99, a panel of 992 has `gaps_mm` of 90, eight of 88, and 90.
- If an end gap would be too wide, the spacer is rounded up, and the end gaps share what's left.
- If that leaves under 1 mm for an end gap, no one spacer will do, and the spare millimeters go to the first
  gaps, one each. That can only happen if bars are at least as wide as the widest gap.

With an inset above 0, a side is `does_not_fit` in these cases, and a smaller inset may help:
- What's left of it can't be laid out.
- Its center line doesn't meet its wall between the wall's own corners. A wall at 180° or more is always missed.
- Its center line ends at a wall over 500 mm past either of the side's corners.
- Some of its center line is off the floor, or nearer than the inset to another railed side, by over 2 mm.

## Limits

### Size and time

A survey holds 24 corners, 24 marks and 1,000 readings of up to 100 m. A member can keep 2,000 surveys, and a
workshop 20,000 orders. The largest survey takes about 2 seconds to assess, and one with over 20 corners and
two wrong lines up to about 10. Nonsense can take over 20, so a member has only two requests for progress,
for a preview or to send running at once. Several accounts together can still fill the server.

### Surveys that don't go smoothly

- **Some floors are too thin to confirm,** and it takes all 24 marks, and often 150 to 300 requests, to find
  that out. With a true tape:
  - An L-shaped walkway with arms of 5 to 12 m has to be about 500 mm wide. At 600 mm nearly all got ready,
    and at 400 none did.
  - A strip with a corner along one edge has to be about 200 mm wide. A plain rectangle can be far narrower.
  - A curved front that meets its wall at under 15° has to be about 150 mm deep.
- One disagreement gets three marks at most, and is then `unsettled`, even if some lines were never asked for.
- **A measured mark can be asked for again.** In 1 of 600 simulated surveys with very many obstacles, the
  outline that was shown was wrong, and that happened.

### Mistakes that can pass

- **A side can be about 20 mm out and still be confirmed,** at the default tolerance and with 2 mm of scatter
  in the tape. The limit is about the tolerance plus 8 times the scatter, or under 10 mm if the other lines
  are exact. In 160 simulated surveys with readings up to 3 mm out, it was typically 8 mm, over 24 mm in one
  in twenty, and 38 mm at worst. A short side that's checked only by long lines is the worst, and spare
  lines and marks near it help. A diagonal or a line to a mark can be further out, but there it left no side
  over 5 mm out.
- **Distances across the outline aren't checked.** On a U-shaped walkway of about 10.6 m by 8.9 m, ordinary
  scatter left two corners 44 mm from their true distance apart, with no side over 3 mm out.
- **Wrong readings that agree with one another can pass at any size,** as from a tape that stretches. Two
  lines that always read 60 mm long passed in 6 of 540 simulated surveys, all four-sided. It can happen at any
  corner with just three lines, and once left a side 61 mm out on a balcony with 20 corners. In four U-shaped
  surveys, two corners were 27 to 33 mm from their true distance apart, with no side over 7 mm out.
- One reading that's over 300 mm out, and no slip of the finger, can pass if it matches the outline with a
  corner folded over. That happened in 1 of 432 simulated surveys with obstacles and many blunders.
- Corners that are named out of order are noticed only if the survey is then `crossed`. So **a real corner
  that sharp is refused, and traded names that leave a believable outline pass.**

### What to look for in an order

- **Nothing keeps two railings apart.** On a strip 900 mm wide that's railed along both sides, an inset of 450
  puts both on one line, and 452 is the first that's refused.
- **No room is kept for a post's width beside a slanting wall,** so part of a post may be inside it.
- A deleted member's name can be taken again. The new member sees none of the old one's surveys or orders,
  but a workshop's list shows both under that name.

## What's proved

The proofs hold for every call that returns. They start from what's stored, end at what's about to be shown,
and trust sign-in and the store.

- **Readings.** No route erases or rewrites a reading, renames its points or brings it back, short of deleting
  the survey. A new reading replaces its line's earlier one, and the survey lists them all. Replaced and
  struck-out readings don't affect the confirmed outline, and nor does the inset.
- **Requests.** The service never asks for a line that has been struck out twice, for a reading of a blocked
  line, or for a repeat of one that has six readings. It says `clear_a_line` only if some line is blocked.
- **Checks.** Every side of an order is within tolerance of its check, and so is its current reading. The
  check comes from fitting the shape again without that reading, or without one other if the side has none.
  No new order has an angle under 10° or over 350°.
- **Sending.** A new order goes only to the workshop whose current code was given, and whose account exists. It
  has the survey's confirmed outline, corners, walls and inset, and that workshop's limits. The workshop
  accepts its tolerance and inset, and no railing ends at a wall over 500 mm past its side's corners. A preview
  makes its order in the same way, but is marked not to be saved.
- **After sending.** The survey can be deleted but not changed, and reopens only if its order is withdrawn or
  deleted. No route alters a stored order, except that its installer can withdraw it and its workshop can
  delete it.
- **Privacy.** Nobody changes another member's survey or workshop. A survey is read only for its installer, and
  an order only for its workshop or its installer.
- **What an order shows.** A preview and both copies show its contents alike, with its outline's corners, angles
  and lengths, and a copy says if it was withdrawn. Each side but a wall has one railing, whose posts and
  panels fill its center line exactly, with no post beyond its ends and no spacing over the limit. With an
  inset of 0, that line is the whole side.
- **Panels.** Bars and gaps add up to each panel's length, and every gap is from 1 mm to the limit. In a new
  order, the end gaps differ by 1 mm at most, and the others are all the same if any one spacer would do. One
  always will if bars are narrower than the widest gap. It's the equal share rounded down, unless only rounding
  up will do.
- **The cutting list** has two rails, the bars and a post for each panel that's shown, a post for each start
  at a wall, and nothing else.
- **Laying out one side** takes the fewest posts that the spacing allows, evenly spread. It always succeeds if
  there's room for two posts and a gap, and bars are narrower than the widest gap.

These are checked on every call, and the checks themselves are only tested:
- A confirmed outline's corners match its sides, to 2 mm, and its angles and direction.
- With an inset, each center line is on the floor and the inset from every railed side, to 2 mm.
- No workshop gets an earlier code back, and nobody goes over the limits on surveys and orders.

## What's only tested

- **That the remaining readings are enough to check a side is only tested.** With too few, the new fit would
  simply agree with the old one.
- So is the rest of the geometry, which finds the shape, its checks and angles, the next request and the
  suspects. A simulated installer follows the requests on nine kinds of balcony, with obstacles, typos, lines
  that read long and traded names, and the result is compared with the true shape.
- He also tests that the requests end, and that they end `ready` once the tape reads true and the lines are
  open, within the limits above and those on asking in NOTES.md. He tests where marks are asked for, that a
  measured one isn't asked for again, whether a line would help when the service gives up, and the warning
  about the corners' order.
- Where a center line ends with an inset is compared with a slow model, on chosen and random floors.
- Tests show that a sound survey is accepted and saved, that no side is refused without cause, and which
  refusal comes first. They show that an order gets the layout above, with one post cut for each position, and
  which gaps get the spare millimeters if no spacer will do.
- An order is laid out whenever it's shown, so only tests keep a new version from showing an old one differently.
- Tests of the routes show that what's entered is stored, that each reply has the right survey or order in the
  right words, and that none gives away someone else's. They also cover `keep_order`, replacing a code,
  crashes, retries, requests at the same time, the largest survey and one member's heavy requests.

To check it all, run `stet prove --thorough` and `stet test --thorough --scripts`. slow/large_surveys.stet
also times large surveys, and its first lines say how to run it.
