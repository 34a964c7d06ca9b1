// What a connection is. It has just one role at a time, which `Session.role` gives.
import ./lane { Lane }

// A newcomer has neither logged in nor been given a guest's place. Its line is read without a turn,
// since that may be a turbine's login. A connection is turned away if it has lost a subscriber's
// login to a newer one, and there was no guest's place for it.
pub table Role | takes_turns: Bool | lane: Lane {
  newcomer     | false             | :guests
  guest        | true              | :guests
  turbine      | false             | :guests
  subscriber   | true              | :subscribers
  turned_away  | true              | :guests
}
