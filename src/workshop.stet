// A member who makes railings.
import ./railing { Limits }
import ./survey { Title, Tolerance }

// `code` can't be guessed. The workshop gives it to the installers that it takes orders from.
pub data Workshop { code: Text, name: Title, max_tolerance: Tolerance, limits: Limits }
