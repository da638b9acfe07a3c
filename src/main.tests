// The servers that the tests in scenes/ talk to, on a simulated network and clock.
import sim
import tasks
import server/scenarios
import ./crowds { Frost, Weather }
import ./workers

pub fn with_server(scenario: fn()) {
  scenarios.run(main, settings: ["--listen", "127.0.0.1:8090"], scenario)
}

// What main does, apart from reading its options and providing the cores.
fn serve(job_limits: tasks.Limits, background: concurrent fn()) -> u8 {
  _ = listener.serve(
    "127.0.0.1",
    8090,
    talk.options,
    _ => {},
    connection => talk.handle_connection(edit connection, job_limits),
    talk.send_goodbye,
    background: background,
  )
  0
}

// The same server, but only a job's first turn gets a core in the first five minutes.
pub fn with_crowded_server(scenario: fn()) {
  scenarios.run(
    () => with Cores, Weather = Frost.new() {
      serve(workers.job_limits, () => {
        if tasks.sleep(5m) is :woke { Weather.thaw() }
      })
    },
    scenario,
  )
}

// The same server, but its jobs have too little memory for a large board.
pub fn with_cramped_server(scenario: fn()) {
  sim.allow_panics(1)
  scenarios.run(
    () => with Cores = Rota.new(cores.count()) {
      serve(tasks.Limits { memory: 64 << 10 }, () => {})
    },
    scenario,
  )
}
