// Work takes no time in a test, so these are how a test keeps searches running.
import cores
import tasks
import ./rota { Cores, Rota, Ticket }

// The ticket of a search that has run for too long to have a head start.
pub fn old_ticket(editor: Int) -> Ticket { Ticket { ..Ticket.new(editor), time_used: 1m } }

// Stands in for an editor's long searches, which take turns of 3 ms until they're canceled.
pub fn keep_searching(editor: Int, count: Int) {
  _ = tasks.map_index(count, _ => {
    var ticket = old_ticket(editor)
    while not tasks.is_canceled() { _ = rota.with_core(edit ticket, () => tasks.sleep(3ms)) }
  })
}

// Stands in for a server that's so busy that only first turns get a core, until it's thawed.
pub shared type Frost {
  rota: Rota,
  is_thawed: Bool = false,
  seen: Set<tasks.Notify> = Set(),
  frozen: List<Ticket> = [],
}

pub port Weather {
  thaw()
}

pub fn Frost.new() -> Frost { Frost { rota: Rota.new(cores.count()) } }

pub Frost is Cores {
  fn join(edit self, ticket: Ticket) {
    if @is_thawed or @seen.add(ticket.waker) { @rota.join(ticket) } else { @frozen.push(ticket) }
  }

  fn try_start(edit self, ticket: Ticket, now: MonotonicTime) -> Bool {
    @rota.try_start(ticket, now)
  }

  fn leave(edit self, ticket: Ticket, now: MonotonicTime) {
    @frozen.retain(other => other != ticket)
    @rota.leave(ticket, now)
  }

  fn forget(edit self, editor: Int) { @rota.forget(editor) }
}

pub Frost is Weather {
  fn thaw(edit self) {
    @is_thawed = true
    for ticket in replace(edit @frozen, []) {
      @rota.join(ticket)
      ticket.waker.wake_all()
    }
  }
}
