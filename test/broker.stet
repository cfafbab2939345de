// What the scripts share: starting the built broker, and filling it with requests or drivers.
import exec
import random
import ./client { Client, connect_driver, dispatch_port, drivers_port, east_token, hq_token }

// Runs `work` while the broker is listening, and then expects it to stop cleanly. Its names are
// `hq`, and perhaps `east`.
pub fn run<E>(variables: [exec.EnvVar], work: fn() fails E, has_east: Bool = false) {
  program = Env.get("PROGRAM") else panic("PROGRAM isn't set")
  command = exec.any_program(program, [
    "--drivers",
    "127.0.0.1:{drivers_port()}",
    "--dispatch",
    "127.0.0.1:{dispatch_port()}",
  ])
  var environment = copy variables
  environment.push(
    if has_east {
      exec.EnvVar { name: "DISPATCH_TOKENS", value: "hq:{hq_token},east:{east_token}" }
    } else {
      exec.EnvVar { name: "DISPATCH_TOKENS", value: "hq:{hq_token}" }
    }
  )
  start = exec.Start { output: :pipe, error: :inherit, settings: environment }
  :started(broker) = exec.start(command, start) else panic("the broker didn't start")
  output = Exec.stream(broker, :output) else panic("the broker has no output")
  var printed = ""
  while printed.count("listening") < 2 {
    printed.add((output.next() else panic("the broker didn't listen")).utf8_lossy())
  }

  work()
  if exec.stop(broker, :term, 10s) is not :exited(0) { panic("the broker didn't stop cleanly") }
}

pub fn expect_total(total: Int) {
  var driver = connect_driver()
  driver.send("view 1 0 0 16777216 16777216 1\n")
  driver.expect_line("confirmed 1")
  driver.expect_line("add 0/0/0={total}")
}

// Memory grows in jumps. At a few limits, the last jump goes so far that the state refuses any
// change that doesn't remove a row. Which limits those are depends on the build, so scripts try a
// range.
pub const tight_memory_limits: List<Literal> = [
  "16M", "24M", "30M", "31M", "32M", "33M", "34M", "35M", "36M",
]

pub const batch_size = 500

// Opens requests all over the map until one is refused, and returns the ids that got `ok`.
pub fn fill(edit dispatch: Client) -> List<Text> {
  var rng = random.new(1), opened = List<Text>(), sent = 0
  while opened.size == sent {
    ids = List.filled_by(batch_size, i => "r{sent + i}")
    dispatch.send(ids.map(id => "open {id} {rng.below(1 << 24)} {rng.below(1 << 24)}\n").join(""))
    sent += batch_size
    if sent > 200_000 { panic("the broker never said that it was full") }
    for id in ids {
      match dispatch.read_line() {
        "ok" => opened.push(id)
        "error full" => {}
        else => panic("{id} got an unknown reply")
      }
    }
  }

  opened
}

// The `i`th open of a filling. These are spread over the whole map.
pub fn open_line(i: Int) -> Text {
  "open r{i} {i * 7_368_787 % (1 << 24)} {i * i * 104_729 % (1 << 24)}"
}

// Publishes an event for each number in `first..end`, and expects `ok` for all of them.
pub fn publish_all(edit dispatch: Client, first: Int, end: Int, event: fn(Int) -> Text) {
  for start in first..end by batch_size {
    events = List.filled_by(min(batch_size, end - start), i => "{event(start + i)}\n")
    dispatch.send(events.join(""))
    for _ in events { dispatch.expect_line("ok") }
  }
}

// Publishes an open for each number from `first` on, `at_once` at a time, and returns the first
// number that gets `error full`.
pub fn fill_from(
  edit dispatch: Client,
  first: Int,
  open: fn(Int) -> Text,
  at_once: Size = batch_size,
) -> Int {
  var start = first
  loop {
    dispatch.send(List.filled_by(at_once, i => "{open(start + i)}\n").join(""))
    var refused: Int? = none
    for i in start..start + at_once {
      match dispatch.read_line() catch _ { panic("dispatch was cut off at open {i}") } {
        "ok" => {}
        "error full" => refused = refused else i
        else => panic("open {i} got an unknown reply")
      }
    }

    if refused is some(i) { return i }
    start += at_once
  }
}

pub fn memory_limit(megabytes: Literal) -> exec.EnvVar {
  exec.EnvVar { name: "STET_MEMORY", value: "{megabytes}M" }
}

// Connects drivers until the broker has no place for another.
pub fn take_every_place() -> List<Client> {
  var drivers = List<Client>()
  loop {
    var driver = connect_driver()
    driver.send("view 0 0 0 0 0 1\n")
    if driver.read_line() == "error too-many-connections" { return drivers }
    drivers.push(driver)
  }
}
