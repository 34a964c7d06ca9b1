// The client at the other end of a connection: who it is, and what's waiting for it.
import net
import shared_state
import tasks
import ./access { Access, Owner }
import ./audience
import ./broker { Shared }
import ./places { Places }
import ./refusal { Offense, Refusal }
import ./role { Role }

// However its connection ends, even in a panic, its feeds end too, and it gives up its place.
pub unique type Session {
  pub readonly client_id: Int,
  last_token: Owner? = none,  // Whose token it gave last. Only `role` says if it's logged in.
} cleanup disconnect(client_id)

// It's dismissed if more than `max_unsent` lines have to wait for it.
pub fn Session.new(max_unsent: Size) -> Session {
  Session { client_id: shared_state.change(Shared, (state, _) => state.connect(max_unsent)) }
}

fn disconnect(client_id: Int) {
  Places.release(client_id)
  shared_state.change(Shared, (state, _) => state.disconnect(client_id))
}

// Ask again after a wait, since another connection can take a subscriber's login at any time.
pub fn Session.role(self) -> Role {
  match @last_token {
    none => if Places.held_by(@client_id) is none { :newcomer } else { :guest }
    some(:turbine(_)) => :turbine
    some(:subscriber(_)) => match Places.held_by(@client_id) {
      some(:login) => :subscriber
      some(:guest) => :guest
      none => :turned_away
    }
  }
}

// Returns the turbine that it may publish for.
pub fn Session.turbine(self) -> Str? {
  if @last_token is some(:turbine(name)) { name } else { none }
}

pub spec fn Session.has_subscriber_token(self) -> Bool { @last_token is some(:subscriber(_)) }

pub spec fn Session.has_token(self) -> Bool { @last_token is not none }

// Whether the token that it remembers is the one that was checked last.
pub spec fn Session.is_verified(self) -> Bool {
  if @last_token is some(owner) { owns_last_token(owner) }
}

pub spec fn owns_last_token(owner: Owner) -> Bool {
  last Access.verify returned :valid(found) and found == owner
}

// Returns the reply.
pub fn Session.log_in(edit self, token: Str, socket: net.Conn, access: Access) -> Text {
  // Logging in doesn't change the broker, so it changes nobody's figures.
  claim never uses shared_state.change

  // Nothing that other connections have done can keep a subscriber's token from logging in.
  claim if last Access.verify returned :valid(:subscriber(_)) { succeeds }

  outcome = access.verify(socket, token)

  // If this login is refused, the commands behind it mustn't pass for the last owner's. Nothing
  // from here on waits, so no other connection sees this one between two logins.
  @last_token = none
  Places.end_login(@client_id)

  owner = match outcome {
    :valid(found) => found
    :invalid => fail Offense.bad_token
    :try_later => fail Offense.try_later
  }

  match owner {
    :turbine(name) => {
      period =
        shared_state.read(Shared, state => state.period_of(name)) else fail Refusal.unknown_turbine
      @last_token = owner
      Places.release(@client_id)
      "ok {name} {period}"
    }
    :subscriber(name) => {
      @last_token = owner
      if Places.admit_login(@client_id, name) is some(turned_away) {
        audience.news.derive(turned_away).wake_all()
      }

      "ok {name} subscriber"
    }
  }
}

// Makes a newcomer a guest. Returns false if there's no room for it.
pub fn Session.find_place(self) -> Bool { @role() != :newcomer or Places.admit_guest(@client_id) }

pub fn Session.has_feeds(self) -> Bool {
  shared_state.read(Shared, state => state.has_feeds(@client_id))
}

pub fn Session.has_mail(self) -> Bool {
  shared_state.read(Shared, state => state.has_mail(@client_id))
}

pub fn Session.news(self) -> tasks.Notify { audience.news.derive(@client_id) }

pub fn Session.has_news(self) -> Bool { @has_mail() or @role() == :turned_away }

// Returns false if it's canceled first.
pub fn Session.wait_for_mail(self) -> Bool { @news().wait_until(() => @has_mail()) }
