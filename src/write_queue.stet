// Changes queue here before they take a database connection. If they all waited at the register's
// lock instead, they'd hold every connection during a long change, and leave none for a read.
import error
import server/http
import server/slots
import ./access { Login }
import ./values { max_body }

const writers_at_once = 2  // One has the lock, and the next is ready to take it.

pub data WritesQueue {}

pub WritesQueue is http.Order<Login> {
  fn answer(
    self,
    edit arrived: http.Arrived<Login>,
    steps: http.OrderSteps<Login>,
  ) -> http.Response {
    arrived.require_path()
    route = arrived.require_route()
    if not route.writes { return arrived.run(steps, route) }

    // Neither a stranger nor a body that's sent slowly gets to hold a place. A body that's too
    // large has to be refused here, since `run` would first admit its caller where it can't take
    // the lock.
    arrived.require_caller()
    arrived.read_body(steps, max_body)
    slots.run_when_free("changes", () => writers_at_once, 5m, () => arrived.run(steps, route))
      else fail error.unavailable("A change ran out of time as it waited its turn.", code: "busy")
  }
}
