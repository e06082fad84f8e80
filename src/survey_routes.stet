// The installer's routes.
import error
import json { Json }
import server/http { Created, Reply, Request, Response, SignedIn }
import server/private_rows { Private }
import server/verbs { Verbs }
import ./access
import ./site { Corners, Direction, Ends, Site, SiteError }
import ./state { database }
import ./survey { Survey, Title, Tolerance }

pub fn add_routes(edit router: http.Router<Text>) { router.write("POST /surveys", create) }

fn site_refusal(reason: SiteError) -> error.Error {
  match reason {
    :name_taken => error.bad_request("two points can't share a name", code: "name_taken")
    :unknown_point => error.bad_request("the survey has no such point", code: "unknown_point")
    :same_point => error.bad_request("a line needs two different points", code: "same_point")
    :not_a_side => error.bad_request("a wall joins neighboring corners", code: "not_a_side")
    :no_railing => error.bad_request("at least one side needs a railing", code: "no_railing")
  }
}

data NewSurvey is Json {
  name: Title,
  corners: Corners,
  direction: Direction,
  walls: List<Ends> = [],
  tolerance_mm: Tolerance = 5,
}

data SurveySummary is Json { id: Text, name: Text }

fn create(caller: SignedIn<Text>, request: Request, new: NewSurvey) -> Response {
  site = Site(new.corners, new.direction, new.walls) catch e { fail site_refusal(e) }
  database.write(request, caller, (state, tx) => {
    id = tx.new_id()
    survey = Survey { name: new.name, site, tolerance: new.tolerance_mm }
    state.surveys.insert(access.writer_for(tx).key(id), Private(tx.user_id, survey))
    Created(SurveySummary { id, name: new.name }).respond()
  })
}
