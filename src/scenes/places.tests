// Who gets in when a crowd wants the broker's slots.
import tasks
import server/scenarios { close, write_bytes }
import ../main { Setup, grid_is_known, with_broker }
import ./steps {
  come_from_public_address, figures, log_in, log_in_subscriber, reading, receive, send, subscribe,
  token_of, tokens_for, wait_until,
}

with scenarios

// Eight slots, with two turbines on the roster, leave room for four guests.
const eight_slots = Setup { slots: 8 }

fn crowd_request() -> Text {
  each(
    "subscribe x north 1h 1h\n",
    "unsubscribe x\n",
    "reading 0 0\n",
    "login {token_of("west")}\n",
    "subscr",
    "",
  )
}

test "a crowd can't keep a turbine out, and so cost a subscriber its readings" {
  with_broker(eight_slots, () => {
    subscribe("grid", "x all 1s 10s")
    request = crowd_request()
    for i in 0..12 {
      reply = send("crowd-{i}", request)
      if request.ends_with("\n") { expect (reply == "bye full\n") == (i >= 3) }
    }

    wait_until(9s)
    log_in("north")
    log_in("south")
    expect send("north", reading(9s, 1) + reading(9.5s, 2)) == "ok\nok\n"
    expect send("south", reading(9s, 6)) == "ok\n"
    _ = receive("grid")
    wait_until(12.5s)
    expect receive("grid")
      == figures("x", 9s, 10s, "complete count=3 missing=0 total=9 peak=6 average=3.000")
  })
}

test "a guest keeps its place until it closes or logs in" {
  with_broker(eight_slots, () => {
    for guest in ["a", "b", "c", "north"] { subscribe(guest, "x all 1h 1h") }
    expect send("a", "unsubscribe x\n") == "ok\n"
    refused = write_bytes("d", "subscribe x all 1h 1h\n", 1s)
    expect refused.bytes() == "bye full\n" and refused.is_closed()
    subscribe("a", "x all 1h 1h")

    close("b")
    log_in("north")
    for guest in ["e", "f"] { subscribe(guest, "x all 1h 1h") }
    expect send("g", "subscribe x all 1h 1h\n") == "bye full\n"
  })
}

test "guests who arrive at once get exactly the places that there are" {
  with_broker(eight_slots, () => {
    replies = simulate(
      only: [],
      () => tasks.map_index(6, i => send("guest-{i}", "subscribe x all 1h 1h\n")),
    )
    expect replies.count(reply => reply.starts_with("ok ")) == 4
    expect replies.count(reply => reply == "bye full\n") == 2
  })
}

test "turbines may take every slot, and then a newcomer is told that the broker is full" {
  with_broker(eight_slots, () => {
    login = "login {token_of("north")}\n"
    for i in 0..8 { expect send("north-{i}", login) == "ok north 500\n" }
    expect write_bytes("north-8", login, 5s).bytes() == "bye full\n"
  })
}

test "two places are kept for each subscriber's name, and none if there's no such name" {
  one = tokens_for(["grid"])
  (subscriber_tokens, slots, places): (Text?, Int, Int) =
    each((none, 40, 28), ("", 40, 28), (one, 7, 1), ("{one},grid:{token_of("spare")}", 7, 1))
  with_broker(Setup { subscriber_tokens, slots }, () => {
    for i in 0..places { subscribe("stranger-{i}", "x all 1h 1h") }
    expect send("latecomer", "subscribe x all 1h 1h\n") == "bye full\n"
  })
}

test "a subscriber that logs in has room for two connections, though strangers hold every place" {
  with_broker(Setup { ..grid_is_known, slots: 40 }, () => {
    for i in 0..26 { subscribe("stranger-{i}", "x all 1h 1h") }
    expect send("stranger-26", "subscribe x all 1h 1h\n") == "bye full\n"
    for connection in ["a", "b"] {
      log_in_subscriber(connection, "grid")
      subscribe(connection, "x all 1m 10s")
    }

    log_in("north")
    log_in("south")
    for i in 0..26 { expect send("stranger-{i}", "unsubscribe x\n") == "ok\n" }
  })
}

test "whatever a crowd sends, and whenever it comes, everyone with a token gets in" {
  (slots, name_count) = each((7, 1), (10, 2), (16, 3))
  request = crowd_request()
  names = List.filled_by(name_count, i => "known-{i}")
  with_broker(Setup { subscriber_tokens: tokens_for(names), slots }, () => {
    // Before each login, the crowd tries again for every slot.
    owners = names + ["north", "south"] + names
    for at, owner in owners {
      _ = tasks.map_index(slots, i => send("crowd-{at}-{i}", request))
      expect send("owner-{at}", "login {token_of(owner)}\n").starts_with("ok {owner} ")
      subscribe("owner-{at}", "x all 1h 1h")
    }

    for at in 0..owners.size { expect send("owner-{at}", "unsubscribe x\n") == "ok\n" }
  })
}

test "a subscriber gets past a crowd, however many of them share its public address" {
  neighbor_count = each(0, 8, 26)
  crowd_size = each(30, 36, 40)
  with_broker(Setup { ..grid_is_known, slots: 40 }, () => {
    for i in 0..crowd_size {
      address = if i < neighbor_count { 1 } else { 2 + i }
      come_from_public_address(connections: 1, logins: 0, address: u32(address))
      if i < 26 { subscribe("crowd-{i}", "x all 1h 1h") } else { _ = receive("crowd-{i}") }
    }

    come_from_public_address(connections: 1, logins: 1, address: 1)
    log_in_subscriber("grid", "grid")
  })
}
