// The connections that are logged in as subscribers. The newest login wins, since an older one's
// connection may have died without closing.
must only panic explicitly

// Each of these has a slot kept for it, so one more could take a turbine's.
pub const max_per_name = 2

data Login { client_id: Int, name: Text }

// The oldest comes first.
pub type LoginList { logins: List<Login> = [] }
  claim every name: Text { under(@logins, name).size <= 2 }

pub fn LoginList.new() -> LoginList { LoginList {} }

spec fn under(logins: [Login], name: Text) -> [Login] { logins.filter(each => each.name == name) }

spec fn without(logins: [Login], client_id: Int?) -> [Login] {
  logins.filter(each => each.client_id != client_id)
}

// Replaces any login that the client had. Returns the client that loses its own to make room.
pub fn LoginList.admit(edit self, client_id: Int, name: Str) -> Int? {
  spec others = without(old @logins, client_id)
  spec rivals = under(others, name)
  claim if rivals.size == 2 { result == rivals[0].client_id } else { result is none }
  claim @logins == without(others, result) + [Login { client_id, name }]

  @release(client_id)
  holders = @logins.filter(each => each.name == name)
  loser: Int? = if holders.size >= max_per_name { holders[0].client_id } else { none }
  if loser is some(oldest) {
    proof leaving_frees_a_place(@logins, oldest, name)
    @release(oldest)
  }

  @logins.push(Login { client_id, name })
  loser
}

pub fn LoginList.has(self, client_id: Int) -> Bool {
  @logins.any(each => each.client_id == client_id)
}

// This is safe to repeat, since it's a cleanup.
pub fn LoginList.release(edit self, client_id: Int) {
  claim @logins == without(old @logins, client_id)

  @logins.retain(each => each.client_id != client_id)
  prove every name: Text { under(@logins, name).size <= 2 } by {
    leaving_frees_a_place(old @logins, client_id, name)
  }
}

proof fn leaving_frees_a_place(logins: [Login], client_id: Int, name: Text) {
  spec (before, after) = (under(logins, name), under(without(logins, client_id), name))
  claim after.size <= before.size
  claim if before.size > 0 and before[0].client_id == client_id { after.size < before.size }

  if logins.size > 0 {
    leaving_frees_a_place(logins[..logins.size - 1], client_id, name)
  }
}
