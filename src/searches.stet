// Keeps the planning desk's searches out of the travelers' way.
import error
import server/http { Request }
import server/slots
import ./setup { Setup }

// A search takes up to about a kilobyte for each run. So there's room for two on the largest race,
// and for those on small races to get past them.
const bytes_per_run = 1_000
const max_bytes = 250_000_000

// Waits for room, and then runs `search` on a helper thread.
pub fn in_turn<R: Copy + Owned>(
  request: Request,
  setup: Setup,
  search: pure fn() -> R fails error.Error,
) -> R {
  bytes = setup.schedule.run_count() * bytes_per_run
  slots.run_when_free_by_size("searches", bytes, max_bytes, 20s, () => request.compute(search))
    else fail error.unavailable(code: "busy")
}
