const every_second = Schedule { length: 1, step: 1 }

fn one_turbine() -> Broker { Broker([roster.Entry { name: "north", period: 1000 }], 0) }

test "the broker has a quota of feeds, and a client that disconnects frees its share" {
  var broker = one_turbine()
  for client_id in 1..=100 {
    expect broker.connect() == client_id
    for i in 0..100 {
      source = if i % 2 == 0 { "north" } else { "all" }
      _ = broker.subscribe(FeedId { client: client_id, name: "feed-{i}" }, source, every_second)
    }
  }

  id = FeedId { client: broker.connect(), name: "late" }
  expect broker.subscribe(id, "north", every_second) fails :too_many_feeds
  broker.disconnect(7)
  broker.disconnect(7)
  expect broker.feed_count() == 9900
  expect broker.subscribe(id, "north", every_second) == 2
}

test "a feed that reuses a name gets none of the old feed's figures" {
  var broker = one_turbine(), tx = Tx.for_test()
  id = FeedId { client: broker.connect(), name: "x" }
  _ = broker.subscribe(id, "north", every_second)
  for _ in 0..3 { broker.step_toward(edit tx, 3) }
  expect broker.has_output(id.client)

  broker.unsubscribe(id)
  _ = broker.subscribe(id, "all", every_second)
  expect not broker.has_output(id.client)
}
