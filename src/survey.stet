// All that an installer has entered about one balcony.
import ./center_line { Inset }
import ./network { Network }
import ./notebook { Notebook }
import ./site { Site }

pub type Title = Text where 1 <= it.char_count() <= 200

// How many millimeters a side may differ from its check.
pub type Tolerance = Int where 1 <= it <= 25

// The key of an order: the member whose workshop has it, and its id.
pub data Sent { workshop: Text, order: Text }

pub data Survey {
  name: Title,
  site: Site,
  tolerance: Tolerance,
  notebook: Notebook = Notebook(),
  sent: Sent? = none,
  inset: Inset = 0,
}

// The only way from a survey to the geometry, so replaced readings never get there.
pub fn Survey.network(self) -> Network {
  claim result.lengths == @notebook.current()
  claim result.corner_count == @site.corners.size
  claim result.point_count == @site.point_count()

  Network {
    corner_count: @site.corners.size,
    point_count: @site.point_count(),
    lengths: @notebook.current(),
    tolerance: F64(@tolerance),
  }
}

// A reading names its points by their numbers, so renaming a point would rewrite it too.
pub fn Survey.keeps_readings_of(self, earlier: Survey) -> Bool {
  claim if @site == earlier.site and @notebook == earlier.notebook { result }

  @site.corners == earlier.site.corners
    and @site.marks.first_items(earlier.site.marks.size) == earlier.site.marks
    and @notebook.keeps(earlier.notebook)
}
