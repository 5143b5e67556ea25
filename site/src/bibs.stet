// How a friend's number is written. It goes before their name, which they could end with anything.
import ../../src/outings { Friend }

pub fn bib(friend: Friend) -> Text { "#{friend.number}" }

pub fn bib_and_name(friend: Friend) -> Text { "{bib(friend)} {friend.name}" }
