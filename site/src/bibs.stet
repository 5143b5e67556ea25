// How a friend's number is written. It goes first, so that nothing in a name can pass for it.
import ../../share/names
import ../../src/outings { Friend }

pub fn bib(friend: Friend) -> Text { "#{friend.number}" }

pub fn bib_and_name(friend: Friend) -> Text { "{bib(friend)} {names.shown(friend.name)}" }
