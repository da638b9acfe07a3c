// Decides whose turn at a core is next. Busy editors get even shares of the time. A search that has
// had little time may go early, which its editor pays back later.
import tasks

// How far ahead of its editor's share a search may go. It's all gone once the search has had 25 ms.
fn head_start(time_used: Duration) -> Duration { max(100ms - time_used * 4, 0s) }

// An editor with fewer searches than cores may not be able to use its share. It can make up this
// much.
const max_lag = 50ms

// One turn in this many goes round the editors, to the search that each has kept waiting longest.
// Otherwise a stream of short searches, or of new editors, could keep a long one waiting for good.
const rotation_period = 4

// What a search waits in line with. No two searches have the same waker.
pub data Ticket { editor: Int, time_used: Duration, waker: tasks.Notify }

pub fn Ticket.new(editor: Int) -> Ticket {
  Ticket { editor, time_used: 0s, waker: tasks.Notify.new() }
}

// `lead` is the time that the editor has had beyond its share, and `line` is in order of arrival.
data Share { lead: Duration = 0s, line: List<Ticket> = [], last_rotation: Int }

data Running { ticket: Ticket, since: MonotonicTime }

pub shared port Cores = Rota { join, try_start, leave, forget }

// A panic in one of its methods would end the server, so they take nothing for granted.
pub type Rota {
  shares: Map<Int, Share> = Map(),
  running: List<Running> = [],
  turns: Int = 0,
  core_count: Int,
}

pub fn Rota.new(core_count: Int) -> Rota { Rota { core_count } }

// The ticket whose search has had the least time.
fn Share.shortest(self) -> Ticket? { @line.min_by(ticket => ticket.time_used) }

// How far the shortest search's head start falls short of the lead, or none if nothing is waiting.
fn Share.delay(self) -> Duration? { @lead - head_start((try @shortest()).time_used) }

fn Rota.is_rotating(self) -> Bool { @turns % rotation_period == rotation_period - 1 }

fn Rota.next(self) -> Ticket? {
  if @running.size >= @core_count { return none }
  if @is_rotating() {
    oldest = @shares.filter_map(
      (_, share) => share.line.first().map(ticket => (share.last_rotation, ticket))
    )
    oldest.min_by(each => each.0)?.1
  } else {
    shortest = @shares.filter_map((_, share) => (try share.delay(), try share.shortest()))
    shortest.min_by(each => each.0)?.1
  }
}

// A ticket only starts once its task runs, so a search that goes straight on may keep its core.
fn Rota.wake_next(self) {
  if @next() is some(ticket) { ticket.waker.wake_all() }
}

pub fn Rota.join(edit self, ticket: Ticket) {
  @shares.get_or_insert(ticket.editor, Share { last_rotation: @turns }).line.push(ticket)
}

pub fn Rota.try_start(edit self, ticket: Ticket, now: MonotonicTime) -> Bool {
  is_next = @next() == ticket
  if is_next {
    (is_rotating, turn) = (@is_rotating(), @turns)
    if edit @shares.get(ticket.editor) is some(share) {
      share.line.retain(other => other != ticket)
      if is_rotating { share.last_rotation = turn }
    }

    @running.push(Running { ticket, since: now })
    @turns += 1
    @catch_up()
  }

  @wake_next()
  is_next
}

// Measures the leads from the busy editor that has had the least, unless that one lags too far
// behind all of those that are waiting. So an editor saves nothing up by resting, and owes nothing
// for cores that nobody else wanted.
fn Rota.catch_up(edit self) {
  busy = @shares.filter_map((editor, share) => {
    is_busy = not share.line.is_empty() or @running.any(turn => turn.ticket.editor == editor)
    if is_busy { share.lead } else { none }
  })

  delay = @shares.filter_map((_, share) => share.delay()).min() else 0s
  unclaimed = max(busy.min() else 0s, delay - max_lag)
  for _, edit share in @shares { share.lead = max(share.lead - unclaimed, 0s) }
}

// Ends a ticket's wait or its turn.
pub fn Rota.leave(edit self, ticket: Ticket, now: MonotonicTime) {
  if edit @shares.get(ticket.editor) is some(share) {
    share.line.retain(other => other != ticket)
    if @running.first_where(turn => turn.ticket == ticket) is some(turn) {
      share.lead += now - turn.since
    }
  }

  @running.retain(turn => turn.ticket != ticket)
  @wake_next()
}

pub fn Rota.forget(edit self, editor: Int) {
  @shares.swap_remove(editor)
  @wake_next()
}

// The rota keeps an editor's share until this is dropped.
pub unique type Member { editor: Int } cleanup Cores.forget(editor)

// No two editors may have the same number.
pub fn Member.new(editor: Int) -> Member { Member { editor } }

unique type Place { ticket: Ticket } cleanup leave(ticket)

fn leave(ticket: Ticket) { Cores.leave(ticket, Clock.monotonic()) }

// Waits for a core, and holds it while `work` runs. Returns none if it's canceled first.
pub fn with_core<R>(edit ticket: Ticket, work: fn() -> R) -> R? {
  place = Place { ticket }
  Cores.join(place.ticket)
  has_core =
    place.ticket.waker.wait_until(forever, () => Cores.try_start(place.ticket, Clock.monotonic()))
  if not has_core { return none }

  started = Clock.monotonic()
  outcome = work()
  ticket.time_used += Clock.monotonic() - started
  outcome
}
