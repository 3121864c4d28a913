// LEADER_TOKENS=name:token BOOTH_TOKENS=name:token flavor --listen HOST:PORT
//
// Collects tasters' button presses, and finds which sensation dominates at each moment of a
// mouthful. README.md describes the protocol.

import cli
import net
import system
import tasks
import server/listener
import server/saved_state
import ./access
import ./blinding
import ./booth
import ./leader
import ./luck
import ./saving
import ./state { database }
import ./talk

// Every change goes through `save`, and so has the claims of `State.apply`.
claim never uses saved_state.Database.change except [saving.save]

// Only a request can save anything, and `talk.respond` says which requests can save what.
claim never uses saving.save except [talk.respond]

// These two only pass the state on, to the functions that blinding.stet is about.
claim never uses saved_state.Database.state except [leader.look_up, booth.Booth.respond]

data Options is cli.Cli {
  listen: net.Address,  // where the booths and the panel leader connect
}

fn main() {
  system.private_file_modes()  // The store holds the recipes' names.
  Options { listen: address } = cli.read<Options>("flavor")
  tokens = access.tokens_from_env()
  with saved_state.Store = database.open() { database.upkeep().run(() => serve(address, tokens)) }
}

fn serve(address: net.Address, tokens: access.Tokens) {
  has_listened = listener.serve(
    address.host,
    address.port,
    talk.options,
    port => Console.line("listening on {address.line_with_port(port)}"),
    connection => talk.handle_connection(edit connection, tokens),
    talk.send_goodbye,
  )
  if not has_listened { tasks.quit(1) }
}
