// What the scripts share: starting the built broker, and filling it with requests or drivers.
import exec
import ./client { Client, connect_driver, dispatch_port, drivers_port, east_token, hq_token }

// Runs `work` while the broker is listening, and then expects it to stop cleanly. Its names are
// `hq`, and perhaps `east`. `megabytes` is its memory limit.
pub fn run<E>(work: fn() fails E, megabytes: Int? = none, has_east: Bool = false) {
  program = Env.get("PROGRAM") else panic("PROGRAM isn't set")
  command = exec.any_program(program, [
    "--drivers",
    "127.0.0.1:{drivers_port()}",
    "--dispatch",
    "127.0.0.1:{dispatch_port()}",
  ])
  tokens = if has_east { "hq:{hq_token},east:{east_token}" } else { "hq:{hq_token}" }
  var environment: List<exec.EnvVar> = [exec.any_env("DISPATCH_TOKENS", tokens)]
  if megabytes is some(limit) { environment.push(exec.any_env("STET_MEMORY", "{limit}M")) }
  start = exec.Start { output: :pipe, error: :inherit, settings: environment }
  :started(broker) = exec.start(command, start) else panic("the broker didn't start")
  output = Exec.stream(broker, :output) else panic("the broker has no output")
  var printed = ""
  while printed.count("listening") < 2 {
    printed.add((output.next() else panic("the broker didn't listen")).utf8_lossy())
  }

  work()
  if exec.stop(broker, :term, 10s) is not :exited(0) { panic("the broker didn't stop cleanly") }
}

pub fn expect_total(total: Int) {
  var driver = connect_driver()
  driver.expect_reply("view 1 0 0 16777216 16777216 1", "confirmed 1")
  driver.expect_line("add 0/0/0={total}")
}

// The requests' tables grow in steps. At a few memory limits the last step goes far past 70%, which
// leaves the least room for a `close` or a `commit` to work in. Which limits those are depends on
// the build, so scripts try a range.
pub const tight_megabyte_limits: List<Int> = [16, 24, 30, 31, 32, 33, 34, 35, 36]

// The usual event for a request's number. These are spread over the whole map.
pub fn open_line(i: Int) -> Text {
  "open r{i} {i * 7_368_787 % (1 << 24)} {i * i * 104_729 % (1 << 24)}"
}

pub fn close_line(i: Int) -> Text { "close r{i}" }

const usual_at_once = 500

// Sends the event for each number in `first..end` in one write, and returns their replies.
fn pipeline(edit dispatch: Client, first: Int, end: Int, event: fn(Int) -> Text) -> List<Text> {
  dispatch.send(List.filled_by(end - first, i => "{event(first + i)}\n").join(""))
  List.filled_by(end - first, i => {
    dispatch.read_line() catch _ { panic("dispatch was cut off at `{event(first + i)}`") }
  })
}

// Publishes the event for each number in `first..end`, and expects `ok` for all of them.
pub fn publish_all(
  edit dispatch: Client,
  first: Int,
  end: Int,
  event: fn(Int) -> Text,
  at_once: Size = usual_at_once,
) {
  for start in first..end by at_once {
    for i, reply in pipeline(edit dispatch, start, min(start + at_once, end), event) {
      if reply != "ok" { panic("`{event(start + i)}` got {reply}") }
    }
  }
}

// `opened` has each number that got `ok`, which may include some in the write after
// `first_refused`.
pub data Filling { first_refused: Int, opened: List<Int> }

// Publishes the open for each number from `first` on, until one gets `error full`.
pub fn fill(
  edit dispatch: Client,
  first: Int = 0,
  open: fn(Int) -> Text = open_line,
  at_once: Size = usual_at_once,
) -> Filling {
  var start = first, opened = List<Int>()
  loop {
    replies = pipeline(edit dispatch, start, start + at_once, open)
    for i, reply in replies {
      if reply is not "ok" | "error full" { panic("`{open(start + i)}` got {reply}") }
      if reply == "ok" { opened.push(start + i) }
    }

    if replies.find("error full") is some(i) { return Filling { first_refused: start + i, opened } }
    start += at_once
  }
}

// Connects drivers until the broker has no place for another.
pub fn take_every_place() -> List<Client> {
  var drivers = List<Client>()
  loop {
    var driver = connect_driver()
    driver.send("view 0 0 0 0 0 1\n")
    if driver.read_line() == "error too-many-connections" { return drivers }
    drivers.push(driver)
  }
}
