// A member who makes railings.
import ./center_line { Inset }
import ./railing { Limits }
import ./survey { Title, Tolerance }

// `code` can't be guessed. The workshop gives it to the installers that it takes orders from.
pub data Workshop {
  code: Text,
  name: Title,
  max_tolerance: Tolerance,
  limits: Limits,
  min_inset: Inset = 0,
}
