// All that an installer has entered about one balcony.
import ./notebook { Notebook }
import ./site { Site }

pub type Title = Text where 1 <= it.char_count() <= 200

// How many millimeters a side may differ from its check.
pub type Tolerance = Int where 1 <= it <= 25

pub data Survey { name: Title, site: Site, tolerance: Tolerance, notebook: Notebook = Notebook() }
