import cli
import net
import tasks
import server/auth
import server/listener
import ./access { Access }
import ./broker { Broker, Shared }
import ./directory { Directory }
import ./guests { GuestList }
import ./lane { LaneQueues, Lanes }
import ./pace { Grace }
import ./places { PlaceLists, Places }
import ./roster { Roster }
import ./talk

// Gives each subscriber rolling figures of turbines' readings. TURBINE_TOKENS holds the tokens that
// turbines log in with, as in north:TOKEN,south:TOKEN. SUBSCRIBER_TOKENS holds any that
// subscribers log in with, in the same form.
data Options {
  listen: net.Address,     // where turbines and subscribers connect
  grace: Grace = 2s,       // how long after a second ends its readings are still accepted
  max_connections: Size?,  // by default, as many as the process's limits allow
  turbines: Roster,        // each turbine and the time between its readings, as in north=100ms
}

Options is cli.Cli { turbines as "TURBINE" }

// Readings come in by no other way than the one that checks tokens.
claim never uses Broker.publish except [talk.handle_connection]

// No token is checked by a way that doesn't slow down guessing.
claim never uses auth.verify_token_text except [Access.verify]

// Only the clock settles a second, so no client can make a reading late by asking.
claim never uses Broker.step_toward except [pace.keep_time]

// The exit code is 2 for a bad option, and 1 for any other failure.
fn main() {
  Options { listen: address, grace, max_connections, turbines } = cli.read<Options>("broker")
  access = Access.from_env(turbines)
  directory = Directory(turbines)
  options = listener.Options { ..talk.options_for(directory), max_connections }
  slots = options.effective_max_connections()
  guest_list = GuestList.for_slots(slots, turbines.size, access.subscriber_count())
    else fail cli.invalid("broker", "no room for subscribers: raise --max-connections or ulimit -n")

  state = Broker(turbines, pace.first_open_second(Clock.now(), grace))
  with Shared = state.into_shared(), Places = PlaceLists(guest_list), Lanes = LaneQueues() {
    has_listened = listener.serve(
      address.host,
      address.port,
      options,
      port => Console.line("listening on {address.line_with_port(port)}"),
      connection => talk.handle_connection(edit connection, access, directory),
      talk.send_goodbye,
      background: () => pace.keep_time(grace),
    )
    if not has_listened { tasks.quit(1) }
  }
}
