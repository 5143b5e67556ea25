// The host's form for pairing two friends.
import icons { Icon }
import widgets/toasts
import ../../share/paths { Path }
import ../../src/outings { Friend }
import ../../src/rides
import ../../src/tours
import ./bibs { bib_and_name }
import ./pairs { Pair }

// `free` has the friends who aren't on a ride or a tour.
pub view PairingForm(outing_id: Str, free: List<Friend>) {
  var picked_parent: Text? = none
  var picked_child: Text? = none
  var path = Path.duck_pond

  // The next in line stands in for a pick who isn't free, until the host first tries to start
  // something. A try that's refused counts too.
  var has_stand_ins = true
  live parent = pick_from(free, @picked_parent, @has_stand_ins)
  live children = free.filter(friend => friend.id != @parent?.id)
  live child = pick_from(@children, @picked_child, @has_stand_ins)
  live why_not = still_to_pick(@parent is not none, @child is not none)

  fn swap() { (@picked_parent, @picked_child) = (@child?.id, @parent?.id) }

  fn start(is_tour: Bool) {
    (first, second) = (copy @parent else return, copy @child else return)

    // This can't wait for the answer, since a start whose answer is lost may still have been saved.
    (@picked_parent, @picked_child, @has_stand_ins) = (first.id, second.id, false)
    if is_tour {
      _ = await Server.tours.start(outing_id, first.id, second.id)
    } else {
      _ = await Server.rides.pair(outing_id, first.id, second.id, @path)
    }

    (@picked_parent, @picked_child) = (none, none)
    what = if is_tour { "tour" } else { "ride" }
    who = Pair(first.name, second.name).teaching()
    toasts.show("The {what} has begun. {who}.", kind: :success)
  }

  <form class="card" aria-label="Pair two friends" on.submit={await start(false)}>
    <h2>"Pair two friends"</h2>
    if free.size < 2 {
      <p class="muted">
        "It takes two people who aren't on a ride or a tour. Invite a friend, or wait for one to end."
      </p>
    } else {
      <div class="pair">
        <FriendSelect
          label="Parent"
          friends={free}
          chosen={@parent}
          on.pick={@picked_parent = value}
        />
        <button type="button" class="ghost icon" aria-label="Swap them" on.click={swap()}>
          <Icon name={icons.arrow_left_right}/>
        </button>
        <FriendSelect
          label="Child"
          friends={@children}
          chosen={@child}
          on.pick={@picked_child = value}
        />
      </div>
      <PathChoice path={edit @path}/>
      <button class="primary" aria-disabled={@why_not is not none} aria-description={@why_not}>
        "Start the ride"
      </button>
      if @why_not is some(why) { <p class="muted">{why}</p> }
      <div class="tour-offer">
        <small class="muted">
          "Or send them on six rides, two on each path, which they start by themselves."
        </small>
        <button
          type="button"
          aria-disabled={@why_not is not none}
          aria-description={@why_not}
          on.click={await start(true)}
        >
          "Start a tour"
        </button>
      </div>
    }
  </form>
}

fn pick_from(friends: [Friend], picked: Text?, has_stand_ins: Bool) -> Friend? {
  if friends.first_where(friend => friend.id == picked) is some(friend) { return friend }
  if has_stand_ins { friends.first() } else { none }
}

table still_to_pick(has_parent: Bool, has_child: Bool) -> Text? {
  false | false => "Pick a parent and a child first."
  false | true  => "Pick a parent first."
  true  | false => "Pick a child first."
  true  | true  => none
}

view FriendSelect(label: Str, friends: List<Friend>, chosen: Friend?, on.pick: Text) {
  live chosen_id = chosen?.id else ""

  <label>
    {label}
    <select value={@chosen_id} on.change={on.pick(value)}>
      if chosen is none { <option value="" hidden></option> }
      for friend in friends {
        <option value={friend.id}>{bib_and_name(friend)}</option>
      }
    </select>
  </label>
}

view PathChoice(edit path: Path) {
  <div class="paths" role="radiogroup" aria-label="Path">
    for choice in Path.all {
      <label>
        <input
          type="radio"
          name="path"
          aria-label={choice.label}
          checked={@path == choice}
          on.change={@path = choice}
        />
        <span>
          <strong>{choice.label}</strong>
          <small>
            "{choice.difficulty} · {choice.pebbles + choice.roots + choice.potholes} bumps"
          </small>
        </span>
      </label>
    }
  </div>
}
