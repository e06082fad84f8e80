// The installer's routes.
import error
import json { Json }
import server/http { Created, Reply, Request, Response, SignedIn }
import server/private_rows { Private }
import server/verbs { Verbs }
import ./access
import ./assessment
import ./center_line { Inset }
import ./notebook { Length, Millimeters, max_readings }
import ./paging { Page }
import ./progress_view { ProgressView }
import ./site { Corners, Direction, Ends, Line, PointName, Site, SiteError }
import ./state { database }
import ./survey { Survey, Title, Tolerance }
import ./survey_view
import ./turns

pub fn add_routes(edit router: http.Router<Text>) {
  router.write("POST /surveys", create)
  router.read("GET /surveys", list)
  router.read("GET /surveys/:id", show)
  router.with(turns.options, group => group.read("GET /surveys/:id/progress", show_progress))
  router.write("PUT /surveys/:id/tolerance", set_tolerance)
  router.write("PUT /surveys/:id/inset", set_inset)
  router.write("DELETE /surveys/:id", delete)
  router.write("POST /surveys/:id/readings", add_reading)
  router.write("POST /surveys/:id/readings/:number/strike-out", strike_out)
  router.write("POST /surveys/:id/marks", add_mark)
  router.write("PUT /surveys/:id/blocked", set_blocked)
}

fn site_refusal(reason: SiteError) -> error.Error {
  match reason {
    :name_taken => error.bad_request("two points can't share a name", code: "name_taken")
    :unknown_point => error.bad_request("the survey has no such point", code: "unknown_point")
    :same_point => error.bad_request("a line needs two different points", code: "same_point")
    :not_a_side => error.bad_request("a wall joins neighboring corners", code: "not_a_side")
    :no_railing => error.bad_request("at least one side needs a railing", code: "no_railing")
    :too_many_marks => error.conflict("the survey can't hold more marks", code: "too_many")
  }
}

fn find_line(site: Site, ends: Ends) -> Line {
  site.line(ends) catch e { fail site_refusal(e) }
}

data NewSurvey is Json {
  name: Title,
  corners: Corners,
  direction: Direction,
  walls: List<Ends> = [],
  tolerance_mm: Tolerance = 5,
  inset_mm: Inset = 0,
}

data SurveySummary is Json { id: Text, name: Text }

fn create(caller: SignedIn<Text>, request: Request, new: NewSurvey) -> Response {
  site = Site(new.corners, new.direction, new.walls) catch e { fail site_refusal(e) }
  database.write(request, caller, (state, tx) => {
    id = tx.new_id()
    survey = Survey { name: new.name, site, tolerance: new.tolerance_mm, inset: new.inset_mm }
    state.surveys.insert(access.writer_for(tx).key(id), Private(tx.user_id, survey))
    Created(SurveySummary { id, name: new.name }).respond()
  })
}

data SurveyList is Json { surveys: List<SurveySummary>, next: Text? }

fn list(caller: SignedIn<Text>, request: Request, wanted: Page) -> SurveyList {
  database.read(request, state => {
    viewer = access.viewer_for(caller)
    rows = state.surveys.all().under(viewer.member()).reversed()
    page = rows.page(wanted.from, wanted.limit, ((_, id), stored) => {
      SurveySummary { id, name: (try access.read_survey(viewer, stored)).name }
    })

    SurveyList { surveys: page.items, next: page.next }
  })
}

fn show(caller: SignedIn<Text>, request: Request, id: Str) -> survey_view.SurveyView {
  database.read(request, state => {
    survey_view.of(id, access.survey(state, access.viewer_for(caller), id))
  })
}

fn show_progress(caller: SignedIn<Text>, request: Request, id: Str) -> ProgressView {
  survey = access.survey(database.state(), access.viewer_for(caller), id)
  turns.compute(caller, request, () => progress_view.of(survey, assessment.assess(survey)))
}

// Edits one of the caller's surveys in a single change.
fn change_survey(
  caller: SignedIn<Text>,
  request: Request,
  id: Str,
  change: pure fn(edit Survey, Moment) -> Response fails error.Error,
) -> Response {
  database.write(request, caller, (state, tx) => {
    viewer = access.writer_for(tx)
    var survey = access.open_survey(state, viewer, id)
    response = change(edit survey, tx.now)
    state.surveys.put(viewer.key(id), Private(tx.user_id, survey))
    response
  })
}

data NewTolerance is Json { tolerance_mm: Tolerance }

fn set_tolerance(caller: SignedIn<Text>, request: Request, id: Str, new: NewTolerance) -> Response {
  change_survey(caller, request, id, (survey, _) => {
    survey.tolerance = new.tolerance_mm
    http.empty(204)
  })
}

data NewInset is Json { inset_mm: Inset }

fn set_inset(caller: SignedIn<Text>, request: Request, id: Str, new: NewInset) -> Response {
  change_survey(caller, request, id, (survey, _) => {
    survey.inset = new.inset_mm
    http.empty(204)
  })
}

data Deletion is http.Query { keep_order: Bool = false }

// An order is withdrawn through its survey, so it can't be once that's gone.
fn delete(caller: SignedIn<Text>, request: Request, id: Str, wanted: Deletion) -> Response {
  database.write(request, caller, (state, tx) => {
    viewer = access.writer_for(tx)
    if access.survey(state, viewer, id).sent is not none and not wanted.keep_order {
      fail error.conflict(
        "the survey is with a workshop, so withdraw it first, or use DELETE /surveys/:id?keep_order=true to leave its order standing",
        code: "sent",
      )
    }

    state.surveys.remove(viewer.key(id))
    http.empty(204)
  })
}

data NewReading is Json { from: PointName, to: PointName, mm: Millimeters }

fn add_reading(caller: SignedIn<Text>, request: Request, id: Str, new: NewReading) -> Response {
  change_survey(caller, request, id, (survey, now) => {
    line = find_line(survey.site, Ends { from: new.from, to: new.to })
    index = survey.notebook.readings.size
    if survey.notebook.is_full() {
      fail error.conflict("a survey holds at most {max_readings} readings", code: "too_many")
    }

    survey.notebook.record(Length { line, mm: new.mm }, now)
    survey.site.set_blocked(line, false)
    Created(survey_view.reading(survey, index)).respond()
  })
}

fn strike_out(caller: SignedIn<Text>, request: Request, id: Str, number: Int) -> Response {
  change_survey(caller, request, id, (survey, _) => {
    if not (1 <= number <= survey.notebook.readings.size) { fail error.not_found() }
    if not survey.notebook.strike_out(number - 1) {
      fail error.conflict("that reading is already replaced or struck out", code: "not_current")
    }

    http.json_of(200, survey_view.reading(survey, number - 1))
  })
}

data NewMark is Json { name: PointName }

fn add_mark(caller: SignedIn<Text>, request: Request, id: Str, new: NewMark) -> Response {
  change_survey(caller, request, id, (survey, _) => {
    survey.site.add_mark(new.name) catch e { fail site_refusal(e) }
    Created(new).respond()
  })
}

data Obstacle is Json { from: PointName, to: PointName, blocked: Bool }

fn set_blocked(caller: SignedIn<Text>, request: Request, id: Str, obstacle: Obstacle) -> Response {
  change_survey(caller, request, id, (survey, _) => {
    line = find_line(survey.site, Ends { from: obstacle.from, to: obstacle.to })
    survey.site.set_blocked(line, obstacle.blocked)
    http.empty(204)
  })
}
