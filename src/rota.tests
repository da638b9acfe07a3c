// Searches are stood in for by sleeps, which take time on the simulated clock.
import sim
import ./crowds { old_ticket }

const core_count = 4

shared port Meter = Usage { begin, end, times }

// The time that each editor has had at the cores.
type Usage { used: Map<Int, Duration> = Map(), running: Int = 0 }

fn Usage.begin(edit self) -> Int {
  @running += 1
  @running
}

fn Usage.end(edit self, editor: Int, time: Duration) {
  @running -= 1
  @used.get_or_insert(editor, 0s) += time
}

fn Usage.times(self) -> Map<Int, Duration> { @used }

with Cores = Rota.new(core_count), Meter = Usage {}

fn time_used(editor: Int) -> Duration { Meter.times().get(editor) else 0s }

// Runs a search's turns, and meters them.
fn search(first: Ticket, turns: Int, turn: Duration = 3ms) {
  var ticket = first
  for _ in 0..turns {
    _ = with_core(edit ticket, () => {
      expect Meter.begin() <= core_count
      _ = tasks.sleep(turn)
      Meter.end(first.editor, turn)
    }) else return

    if tasks.is_canceled() { return }
  }
}

// How an editor keeps the server busy.
type Habit = long_searches | slow_turns | short_searches | both
type Count = Int where core_count <= it <= 40
data Load { habit: Habit, searches: Count }

fn keep_busy(editor: Int, load: Load) {
  _ = tasks.map_index(load.searches, number => {
    while not tasks.is_canceled() {
      match load.habit {
        :slow_turns => search(old_ticket(editor), 1000, 9ms)
        :short_searches => search(Ticket.new(editor), 5)
        :both if number % 2 == 0 => search(Ticket.new(editor), 5)
        :both | :long_searches => search(old_ticket(editor), 1000)
      }
    }
  })
}

fn under_load(loads: [Load], test_body: fn()) {
  tasks.cancel_when(test_body, () => {
    _ = tasks.map_index(loads.size, i => keep_busy(i, loads[i]))
  })
}

type Loads = List<Load> where 2 <= it.size <= 8

test "busy editors get even shares, however many searches they have and of whatever kind" (
  loads: Loads,
) {
  under_load(loads, () => { _ = tasks.sleep(4s) })
  share = 4s * core_count / loads.size
  for editor in 0..loads.size { expect (time_used(editor) - share).abs() <= 150ms }
}

const crowd = List.filled(10, Load { habit: :long_searches, searches: 31 })

test "short searches are as quick on a busy connection as on one with no other search" {
  editor = each(0, 99)
  under_load(crowd, () => {
    _ = tasks.sleep(1s)
    for _ in 0..5 {
      started = Clock.monotonic()
      search(Ticket.new(editor), 6, 1ms)
      expect Clock.monotonic() - started <= 15ms
    }
  })
}

test "a long search goes on, however many short ones its editor or new editors send" {
  is_own = each(true, false)
  tasks.cancel_when(
    () => {
      _ = tasks.sleep(1s)
      started = Clock.monotonic()
      search(old_ticket(0), 100)
      expect Clock.monotonic() - started <= 3s
    },
    () => {
      _ = tasks.map_index(8, sender => {
        var number = sender + 1
        while not tasks.is_canceled() {
          _member = Member.new(number)
          search(Ticket.new(if is_own { 0 } else { number }), 2)
          number += 8
        }
      })
    },
  )
}

test "an editor neither owes nor saves up time while nobody else wants the cores" {
  long = Load { habit: :long_searches, searches: 8 }
  search(Ticket.new(1), 1000)
  under_load([Load { ..long, habit: each(Habit.all) }], () => { _ = tasks.sleep(2s) })
  before = time_used(0) - time_used(1)
  under_load([long, long], () => { _ = tasks.sleep(200ms) })
  expect (time_used(0) - before - time_used(1)).abs() <= 30ms
}

fn hold_a_core(editor: Int, work: fn()) {
  var ticket = Ticket.new(editor)
  _ = with_core(edit ticket, work)
}

test "a turn that's canceled or panics frees its core, whether it was waiting or running" {
  sim.allow_panics(core_count)
  simulate(only: [], () => {
    _ = tasks.map_index(3 * core_count, i => {
      _ = tasks.within(1ms * (i % 3), () => hold_a_core(i % 2, () => { _ = tasks.sleep(1h) }))
    })
  })

  for _ in 0..core_count {
    _ = tasks.isolated(() => {
      hold_a_core(0, () => { panic("a bug in a search") })
    }) catch _ {}
  }

  started = Clock.monotonic()
  _ = tasks.map_index(core_count, i => search(Ticket.new(i), 1, 1s))
  expect Clock.monotonic() - started < 2s
}

test "the rota forgets an editor that has gone" {
  var rota = Rota.new(1)
  ticket = Ticket.new(7)
  rota.join(ticket)
  expect rota.try_start(ticket, Clock.monotonic())

  // When a connection is stopped, its cleanups may run in any order.
  rota.forget(7)
  rota.leave(ticket, Clock.monotonic())
  expect rota.shares.is_empty() and rota.running.is_empty()
}
