// What earns a ride its stars. Only a ride that's won earns any.

// The last three stretches have to be ridden alone anyway, so a look back there earns nothing.
pub const last_starred_stretch = 9

pub table Award  | stars: Int | reason: Str {
  win            | 3          | "winning"
  saw_hold       | 1          | "looking back and seeing the parent holding on"
  saw_letting_go | 1          | "looking back and seeing that the parent had let go"
}
