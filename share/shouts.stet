// What riders can call out to each other. The lines are fixed, so that none can name a bump or a
// balance, and none of them has to be true.

pub table Shout  | words: Str                  | is_parents: Bool {
  got_you        | "I've got you!"             | true
  keep_pedalling | "Keep pedalling!"           | true
  eyes_forward   | "Eyes forward!"             | true
  doing_it       | "You're doing it!"          | true
  still_holding  | "Are you still holding on?" | false
  dont_let_go    | "Don't let go!"             | false
  wobbling       | "I'm wobbling!"             | false
  can_do_this    | "I can do this!"            | false
}

// `stretch` counts from 1.
pub data Shouted { stretch: Int, shout: Shout }
