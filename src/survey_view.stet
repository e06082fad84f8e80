// A survey as its installer sees it.
import json { Json }
import ./site { Direction, Ends }
import ./survey { Survey }

pub data SurveyView is Json {
  id: Text,
  name: Text,
  corners: List<Text>,
  direction: Direction,
  walls: List<Ends>,
  tolerance_mm: Int,
}

pub fn of(id: Str, survey: Survey) -> SurveyView {
  site = survey.site
  SurveyView {
    id,
    name: survey.name,
    corners: site.corners.map(name => Text(name)),
    direction: site.direction,
    walls: site.walls.map(wall => site.ends(wall)),
    tolerance_mm: survey.tolerance,
  }
}
