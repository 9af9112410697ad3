// Starts the built server for a scenario, and checks what happens.
import exec
import net
import settings

pub fn check(condition: Bool, rule: Str) {
  if not condition { panic("this didn't hold: {rule}") }
}

pub fn check_ok(reply: Str) {
  if reply != "ok" { panic("wanted ok, but got {reply}") }
}

pub fn check_time<E>(limit: Duration, what: Str, work: fn() fails E) {
  start = Clock.monotonic()
  work()
  took = Clock.monotonic() - start
  if took >= limit { panic("{what} took {took}, and had to take under {limit}") }
}

// Runs a scenario on a new server, which then has to stop cleanly.
pub fn with_server<E>(scenario: fn(net.Port) fails E) { run_server([], scenario) }

pub fn with_memory_limit<E>(limit: Setting, scenario: fn(net.Port) fails E) {
  run_server([exec.EnvVar { name: "STET_MEMORY", value: limit }], scenario)
}

fn run_server<E>(variables: List<exec.EnvVar>, scenario: fn(net.Port) fails E) {
  program = Env.get("PROGRAM") else panic("PROGRAM isn't set")
  port = settings.port("PORT") else panic("PORT isn't set")
  command = exec.any_program(program, ["--port", "{port}"])
  start = exec.Start { output: :pipe, error: :inherit, settings: variables }
  :started(server) = exec.start(command, start) else panic("the server didn't start")
  if Exec.stream(server, :output)?.next() is none { panic("the server didn't start") }

  scenario(port)
  check(exec.stop(server, :term, 10s) is :exited(0), "the server stops cleanly")
}
