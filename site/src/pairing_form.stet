// The host's form for pairing two friends.
import icons { Icon }
import ../../share/paths { Path }
import ../../src/outings { Friend }
import ../../src/rides
import ../../src/tours
import ./bibs { bib_and_name }

// `free` has the friends who aren't on a ride or a tour.
pub view PairingForm(outing_id: Str, free: List<Friend>) {
  var picked_parent = ""
  var picked_child = ""
  var path = Path.duck_pond

  // Whoever was picked may since have left or begun a ride, and then the next in line stands in.
  live parent_id = pick_from(free, @picked_parent)
  live children = free.filter(friend => friend.id != @parent_id)
  live child_id = pick_from(@children, @picked_child)

  fn swap() {
    (@picked_parent, @picked_child) = (copy @child_id, copy @parent_id)
  }

  <form
    class="card"
    aria-label="Pair two friends"
    on.submit={_ = await Server.rides.pair(outing_id, @parent_id, @child_id, @path)}
  >
    <h2>"Pair two friends"</h2>
    if free.size < 2 {
      <p class="muted">
        "It takes two people who aren't on a ride or a tour. Invite a friend, or wait for one to end."
      </p>
    } else {
      <div class="pair">
        <FriendSelect
          label="Parent"
          friends={free}
          chosen={@parent_id}
          on.pick={@picked_parent = value}
        />
        <button type="button" class="ghost icon" aria-label="Swap them" on.click={swap()}>
          <Icon name={icons.arrow_left_right}/>
        </button>
        <FriendSelect
          label="Child"
          friends={@children}
          chosen={@child_id}
          on.pick={@picked_child = value}
        />
      </div>
      <PathChoice path={edit @path}/>
      <button class="primary">"Start the ride"</button>
      <div class="tour-offer">
        <small class="muted">
          "Or send them on six rides, two on each path, which they start by themselves."
        </small>
        <button
          type="button"
          on.click={_ = await Server.tours.start(outing_id, @parent_id, @child_id)}
        >
          "Start a tour"
        </button>
      </div>
    }
  </form>
}

fn pick_from(friends: [Friend], picked: Str) -> Text {
  if friends.any(friend => friend.id == picked) { picked } else { friends.first()?.id else "" }
}

view FriendSelect(label: Str, friends: List<Friend>, chosen: Text, on.pick: Text) {
  <label>
    {label}
    <select value={chosen} on.change={on.pick(value)}>
      for friend in friends {
        <option value={friend.id}>{bib_and_name(friend)}</option>
      }
    </select>
  </label>
}

view PathChoice(edit path: Path) {
  <div class="paths" role="radiogroup" aria-label="Path">
    for choice in Path.all {
      <label>
        <input
          type="radio"
          name="path"
          aria-label={choice.label}
          checked={@path == choice}
          on.change={@path = choice}
        />
        <span>
          <strong>{choice.label}</strong>
          <small>
            "{choice.difficulty} · {choice.pebbles + choice.roots + choice.potholes} bumps"
          </small>
        </span>
      </label>
    }
  </div>
}
