// DISPATCH_TOKENS=NAME:TOKEN broker --drivers HOST:PORT --dispatch HOST:PORT
//
// Takes ride requests from the dispatch system, and sends each driver the counts for their view.
// Each has its own port, so that dispatch's can be on a private network.

import cli
import codec
import net
import tasks
import server/config
import server/listener
import ./dispatch
import ./dispatch_tokens
import ./driver
import ./memory/seats { Seats }
import ./sign_ins { SignIns }
import ./store { Shared }
import ./turns { Turns }
import ./wire

// Nothing but a dispatch connection changes the requests.
claim never uses Shared.open except [dispatch.handle_connection]
claim never uses Shared.close except [dispatch.handle_connection]
claim never uses Shared.close_unlisted except [dispatch.handle_connection]

data Options is cli.Cli {
  drivers: net.Address,   // where drivers connect
  dispatch: net.Address,  // where the dispatch system connects
}

fn serve_drivers(address: net.Address) {
  has_listened = listener.serve(
    address.host,
    address.port,
    driver.options,
    port => Console.line("listening for drivers on {address.line_with_port(port)}"),
    connection => driver.handle_connection(edit connection),
    wire.send_goodbye,
  )
  if not has_listened { tasks.quit(1) }
}

fn serve_dispatch(address: net.Address, tokens: config.Tokens) {
  run_id = codec.hex(Random.bytes(8))
  has_listened = listener.serve(
    address.host,
    address.port,
    dispatch.options,
    port => Console.line("listening for dispatch on {address.line_with_port(port)}"),
    connection => dispatch.handle_connection(edit connection, tokens, run_id),
    wire.send_goodbye,
  )
  if not has_listened { tasks.quit(1) }
}

// The exit code is 2 for a bad setting, and 1 for any other failure.
fn main() {
  options = cli.read<Options>("broker")
  tokens = dispatch_tokens.read()
  with Shared = store.new(),
      SignIns = sign_ins.new(tokens.names()),
      Turns = turns.new(),
      Seats = seats.new() {
    _ = tasks.all(
      () => serve_drivers(options.drivers),
      () => serve_dispatch(options.dispatch, tokens),
    )
  }
}
