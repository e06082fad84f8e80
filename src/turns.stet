// The geometry can take seconds, and all members share the server's room for such work. So each
// member's requests take turns.
import error
import server/http { Request, SignedIn }
import server/slots

// Two, so that one slow survey doesn't hold up the rest of a firm that shares an account.
const max_per_member = 2

// A request has 30 s in all, and this leaves half of that for its work.
const max_wait = 15s

pub fn compute<R: Copy + Owned>(caller: SignedIn<Text>, request: Request, work: pure fn() -> R) -> R {
  slots.run_when_free(caller.id, () => max_per_member, max_wait, () => request.compute(work))
    else fail error.new(429, "you have too many surveys being worked out at once", code: "busy")
}
