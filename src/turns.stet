// The geometry can take seconds, and all members share the server's room for such work. So each
// member's requests take turns.
import error
import server/http { Request, SignedIn }
import server/slots

// Two, so that one slow survey doesn't hold up the rest of a firm that shares an account.
const max_per_member = 2

// For a route that calls `compute`. With no time limit of its own, a request that finds its core
// busy would be stopped after 250 ms, which is less than a balcony with 24 corners takes. With
// one, it may use 40 times `cpu`, which has to cover that limit.
pub const options = http.Options { time_limit: 30s, cpu: 1s }

// This leaves half of a request's time for its work.
const max_wait = 15s

pub fn compute<R: Copy + Owned>(
  caller: SignedIn<Text>,
  request: Request,
  work: pure fn() -> R,
) -> R {
  slots.run_when_free(caller.id, () => max_per_member, max_wait, () => request.compute(work))
    else fail error.new(429, "you have too many surveys being worked out at once", code: "busy")
}
