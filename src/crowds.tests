// Work takes no time in a test, so this is how a test keeps a long search running.
import cores
import tasks
import server/slots

// Stands in for this many long searches, each of which has a core for all of that time.
pub fn hold_cores(count: Int, time: Duration) {
  _ = tasks.map_index(count, _ => {
    slots.run_when_free("later turns", () => cores.count(), forever, () => tasks.sleep(time))
  })
}
