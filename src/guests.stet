// The connections that haven't logged in. They may only take some of the listener's slots. If they
// took all of them, they'd cost every subscriber a turbine's readings.
must only panic explicitly

import ./logins

pub type GuestList { limit: Size, client_ids: Set<Int> = Set() }
  claim @client_ids.size <= @limit

// Whether every guest but this one is on the list just as it was.
spec fn GuestList.has_same_others(self, before: GuestList, client_id: Int) -> Bool {
  every other: Int {
    other == client_id or @client_ids.has(other) == before.client_ids.has(other)
  }
}

// Returns none if the slots leave no room for a guest.
//
// A quarter of the slots stay free even once each turbine has one, and each known subscriber two.
// They're for newcomers who have yet to say who they are, and for turbines whose old connections
// haven't been found dead.
pub fn GuestList.for_slots(slots: Size, turbine_count: Size, subscriber_count: Size) -> GuestList? {
  spec kept = turbine_count + 2 * subscriber_count
  claim if result is some(list) { 4 * (list.limit + kept) <= 3 * slots }
  claim (result is not none) == (4 * (1 + kept) <= 3 * slots)

  limit = slots * 3 / 4 - turbine_count - logins.max_per_name * subscriber_count
  if limit > 0 { GuestList { limit } } else { none }
}

// Returns false if there's no room. A guest that has been admitted keeps its place.
pub fn GuestList.admit(edit self, client_id: Int) -> Bool {
  claim result == ((old @client_ids).has(client_id) or old @client_ids.size < @limit)
  claim result == @client_ids.has(client_id) and @limit == old @limit
  claim @has_same_others(old self, client_id)

  if @client_ids.size < @limit { @client_ids.add(client_id) }
  @client_ids.has(client_id)
}

pub fn GuestList.has(self, client_id: Int) -> Bool { @client_ids.has(client_id) }

// This is safe to repeat, since it's a cleanup.
pub fn GuestList.release(edit self, client_id: Int) {
  claim not @client_ids.has(client_id) and @limit == old @limit
  claim @has_same_others(old self, client_id)

  @client_ids.swap_remove(client_id)
}

expect GuestList.for_slots(704, 10, 0)?.limit == 518
expect GuestList.for_slots(3, 2, 0) is none
