// All that an installer has entered about one balcony.
import ./center_line { Inset }
import ./notebook { Notebook }
import ./site { Site }

pub type Title = Text where 1 <= it.char_count() <= 200

// How many millimeters a side may differ from its check.
pub type Tolerance = Int where 1 <= it <= 25

// The key of an order: the member whose workshop has it, and its id.
pub data Sent { workshop: Text, order: Text }

pub data Survey {
  name: Title,
  site: Site,
  tolerance: Tolerance,
  notebook: Notebook = Notebook(),
  sent: Sent? = none,
  inset: Inset = 0,
}

// A reading names its points by their numbers, so renaming a point would rewrite it too.
pub fn Survey.keeps_readings_of(self, earlier: Survey) -> Bool {
  claim if @site == earlier.site and @notebook == earlier.notebook { result }

  @site.corners == earlier.site.corners
    and @site.marks.first_items(earlier.site.marks.size) == earlier.site.marks
    and @notebook.keeps(earlier.notebook)
}
