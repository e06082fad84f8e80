// An assessment as the installer sees it, with names in place of numbers.
import json { Json }
import ./assessment { Assessment, Status, Task }
import ./outline { Corner, Degrees, Side }
import ./site { Ends, Line, Point, Site }
import ./slips { Slip }
import ./survey { Survey }
import ./suspects { Suspect }
import ./worksheet { Anchor }

// The most alternatives and suspects that are worth reading on a balcony.
const max_shown = 5

pub type Action = measure | measure_again | strike_out | add_mark | clear_a_line | unsettled | send

pub data AnchorView { point: Text, about_mm: Int? }

pub data NextView {
  action: Action,
  say: Text,
  from: Text? = none,
  to: Text? = none,
  reading: Int? = none,
  alternatives: List<Ends> = [],
  anchors: List<AnchorView> = [],
}

pub data CornerView { name: Text, angle: Degrees, x_mm: Int, y_mm: Int }

pub data SideView {
  from: Text,
  to: Text,
  length_mm: Int,
  measured_mm: Int?,
  check_mm: Int?,
  confirmed: Bool,
}

pub data SuspectView { reading: Int, from: Text, to: Text, mm: Int, expected_mm: Int?, slip: Slip? }

pub data ProgressView is Json {
  status: Status,
  next: NextView,
  suspects: List<SuspectView>,
  corners: List<CornerView>,
  sides: List<SideView>,
}

pub fn of(survey: Survey, assessment: Assessment) -> ProgressView {
  ProgressView {
    status: assessment.status,
    next: next(survey, assessment),
    suspects: assessment.suspects.first_items(max_shown).map(it => suspect(survey, it)),
    corners: corners(survey.site.corners, assessment.corners),
    sides: sides(survey.site.corners, assessment.sides, survey.tolerance),
  }
}

// Traded names can use up mark after mark before the lengths show anything wrong. So once a survey
// has this many, a request for another doubts the order too.
const marks_before_doubt = 2

fn next(survey: Survey, assessment: Assessment) -> NextView {
  asked = request(survey, assessment.task)
  is_slow = asked.action is :add_mark and survey.site.marks.size >= marks_before_doubt
  say = if assessment.status is :crossed {
    "{why_crossed(survey.site, assessment.sharp)} {asked.say}"
  } else if is_slow or assessment.task is :clear_a_line(_) | :too_thin {
    "{asked.say} But the corners may be out of order, so check their order first."
  } else {
    asked.say
  }

  NextView { ..asked, say }
}

fn why_crossed(site: Site, sharp: [Point]) -> Text {
  names = sharp.map(corner => site.name(corner)).join(", ")
  or_sharp = if sharp.is_empty() {
    ""
  } else {
    ", or is too sharp at {names} (under 10° or over 350°)"
  }

  "The outline crosses or touches itself{or_sharp}. Some length may be wrong, or the corners may be out of order."
}

fn request(survey: Survey, task: Task) -> NextView {
  site = survey.site
  match task {
    :measure(lines) => ask_for(site, :measure, lines, "Measure {spoken(site, lines[0])}.")
    :measure_again(lines) =>
      ask_for(site, :measure_again, lines, "Measure {spoken(site, lines[0])} again.")
    :strike_out(line) => NextView {
      ..ask_for(
        site,
        :strike_out,
        [line],
        "Strike out the reading {spoken(site, line)}, and block that line if the tape can't run straight.",
      ),
      reading: reading_number(survey, line),
    }
    :add_mark(anchors) => NextView {
      action: :add_mark,
      say: "Chalk a mark on the floor, with a clear line to {anchors.map(it => spoken_anchor(site, it)).join(", ")}.",
      anchors: anchors.map(it => AnchorView { point: site.name(it.point), about_mm: it.about_mm }),
    }
    :clear_a_line(:last_marks_blocked) => NextView {
      action: :clear_a_line,
      say: "The survey can't be finished as it stands. No open line would help, and the lines to the last few marks were blocked. Clear a blocked line, or start a new survey.",
    }
    :clear_a_line(:no_room) => NextView {
      action: :clear_a_line,
      say: "No open line would help, and there's no room for another mark. Clear a blocked line, or start a new survey.",
    }
    :too_thin => NextView {
      action: :unsettled,
      say: "The survey can't be finished as it stands. The floor is too thin to confirm from any lines between its corners and marks, and there's no room for another mark.",
    }
    :unsettled(lines) => NextView {
      action: :unsettled,
      say: "The survey can't be finished as it stands. These lines are in doubt: {lines.map(it => named(site, it)).join(", ")}. {remedies(survey)}",
    }
    :send => NextView { action: :send, say: "Every side is confirmed." }
  }
}

fn remedies(survey: Survey) -> Str {
  if survey.notebook.is_full() {
    "There's no room for another reading, so strike one out, change the tolerance or start a new survey."
  } else {
    "You can enter a length again, strike out one that the tape can't follow, unblock a line or change the tolerance."
  }
}

fn ask_for(site: Site, action: Action, lines: [Line], take say: Text) -> NextView {
  Ends { from, to } = site.ends(lines[0])
  alternatives = lines[1..].first_items(max_shown).map(line => site.ends(line))
  NextView { action, say, from: Text(from), to: Text(to), alternatives }
}

fn named(site: Site, line: Line) -> Text { "{site.name(line.from)} to {site.name(line.to)}" }

fn spoken(site: Site, line: Line) -> Text { "from {named(site, line)}" }

fn spoken_anchor(site: Site, anchor: Anchor) -> Text {
  name = site.name(anchor.point)
  if anchor.about_mm is some(mm) { "{name} (about {mm} mm away)" } else { name }
}

fn reading_number(survey: Survey, line: Line) -> Int {
  1
    + (survey.notebook.readings.find_last_where(it => it.length.line == line)
      else panic("a suspect has a reading"))
}

fn suspect(survey: Survey, it: Suspect) -> SuspectView {
  Ends { from, to } = survey.site.ends(it.length.line)
  SuspectView {
    reading: reading_number(survey, it.length.line),
    from,
    to,
    mm: it.length.mm,
    expected_mm: it.expected_mm,
    slip: it.slip,
  }
}

pub fn corners(names: site.Corners, found: [Corner]) -> List<CornerView> {
  List.filled_by(found.size, i => {
    CornerView { name: names[i], angle: found[i].angle, x_mm: found[i].x_mm, y_mm: found[i].y_mm }
  })
}

pub fn sides(names: site.Corners, found: [Side], tolerance: Int) -> List<SideView> {
  List.filled_by(found.size, i => SideView {
    from: names[i],
    to: names[(i + 1) % names.size],
    length_mm: found[i].length_mm,
    measured_mm: found[i].measured_mm,
    check_mm: found[i].check_mm,
    confirmed: found[i].is_confirmed(tolerance),
  })
}
