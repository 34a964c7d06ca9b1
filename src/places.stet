// Which connections have one of the places that guests and subscribers need. A turbine needs none.
must only panic explicitly

import ./guests { GuestList }
import ./logins { LoginList }

pub type Place = guest | login

pub shared port Places = PlaceLists { held_by, admit_guest, admit_login, end_login, release }

// No connection is on both lists.
pub type PlaceLists { guests: GuestList, logins: LoginList = LoginList() }

pub fn PlaceLists.new(take guests: GuestList) -> PlaceLists { PlaceLists { guests } }

fn PlaceLists.held_by(self, client_id: Int) -> Place? {
  if @guests.has(client_id) { :guest } else if @logins.has(client_id) { :login } else { none }
}

// Returns false if there's no room.
fn PlaceLists.admit_guest(edit self, client_id: Int) -> Bool { @guests.admit(client_id) }

// If another connection loses its login to this one, it becomes a guest, perhaps in the place that
// this one leaves. Returns that connection if there's no room for it.
fn PlaceLists.admit_login(edit self, client_id: Int, name: Str) -> Int? {
  @guests.release(client_id)
  loser = try @logins.admit(client_id, name)
  if @guests.admit(loser) { none } else { loser }
}

// A guest keeps its place.
fn PlaceLists.end_login(edit self, client_id: Int) { @logins.release(client_id) }

// This is safe to repeat, since it's a cleanup.
fn PlaceLists.release(edit self, client_id: Int) {
  @guests.release(client_id)
  @logins.release(client_id)
}
