// DISPATCH_TOKENS=NAME:TOKEN broker --dispatch HOST:PORT
//
// Keeps the ride requests that the dispatch system publishes.

import cli
import codec
import net
import tasks
import server/config
import server/listener
import ./demand { Shared }
import ./dispatch
import ./wire

data Options is cli.Cli {
  dispatch: net.Address,  // where the dispatch system connects
}

fn serve_dispatch(address: net.Address, tokens: config.Tokens) {
  run_id = codec.hex(Random.bytes(8))
  has_listened = listener.serve(
    address.host,
    address.port,
    dispatch.options,
    port => Console.line("listening for dispatch on {address.line_with_port(port)}"),
    connection => dispatch.handle_connection(edit connection, tokens, run_id),
    wire.send_goodbye,
  )
  if not has_listened { tasks.quit(1) }
}

// The exit code is 2 for a bad setting, and 1 for any other failure.
fn main() {
  options = cli.read<Options>("broker")
  tokens = config.tokens_from_env("DISPATCH_TOKENS")
  with Shared = demand.new() { serve_dispatch(options.dispatch, tokens) }
}
