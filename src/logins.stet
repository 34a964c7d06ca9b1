// The connections that are logged in as subscribers.
must only panic explicitly

// Each of these has a slot kept for it, so one more could take a turbine's.
pub const max_per_name = 2

pub shared port Logins = LoginList { admit, release }

// Each client's id, with the name that it's logged in under.
pub type LoginList { names: Map<Int, Text> = Map() }
  claim every name: Text { @count_of(name) <= 2 }

pub fn LoginList.new() -> LoginList { LoginList {} }

spec fn LoginList.count_of(self, name: Str) -> Int { @names.values().count(each => each == name) }

// Whether every client but this one is on the list just as it was.
spec fn LoginList.has_same_others(self, before: LoginList, client_id: Int) -> Bool {
  every other: Int {
    other == client_id or @names.get(other) == before.names.get(other)
  }
}

// Returns false if both of the name's places are taken.
fn LoginList.admit(edit self, client_id: Int, name: Str) -> Bool {
  claim result == ((old self).count_of(name) < 2)
  claim if result { @names.get(client_id) == name } else { identical(self, old self) }
  claim @has_same_others(old self, client_id)

  if @names.count((_, each) => each == name) >= max_per_name { return false }
  @names[client_id] = name
  true
}

// This is safe to repeat, since it's a cleanup.
fn LoginList.release(edit self, client_id: Int) {
  claim not @names.has(client_id) and @has_same_others(old self, client_id)

  @names.swap_remove(client_id)
}
