// Work takes no time in a test, so this is how a test keeps a long search running.
import cores
import runtime
import tasks
import server/slots

// Stands in for this many long searches, each of which has a core for all of that time.
pub fn hold_cores(count: Int, time: Duration) {
  _ = tasks.map_index(count, _ => {
    slots.run_when_free("later turns", () => cores.count(), forever, () => tasks.sleep(time))
  })
}

// Stands in for an editor's long searches, which take turns of 3 ms until they're canceled.
pub fn keep_searching(editor: Int, count: Int) {
  runtime.set_tenant(editor)
  _ = tasks.map_index(count, _ => {
    while not tasks.is_canceled() {
      _ = slots.run_when_free("later turns", () => cores.count(), forever, () => tasks.sleep(3ms))
    }
  })
}
