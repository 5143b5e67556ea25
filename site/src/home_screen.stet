// The first screen, which has someone's outings and the ways into a new one.
import icons { Icon }
import router
import ../../share/names
import ../../src/outings { OutingCard }
import ../../src/rides
import ../../src/tour_cards
import ./layout { Field, Shell }
import ./ride_lists { RidesUnderWay, ToursBetweenRides }
import ./tour_progress { is_between_rides }

view HomeScreen() at "/" in Shell {
  live my_outings = await Server.outings.mine()
  live my_rides = await Server.rides.mine()
  live my_tours = await Server.tour_cards.mine()
  live resting = @my_tours.filter(is_between_rides)

  <h1>"Your outings"</h1>
  if not @my_rides.is_empty() {
    <RidesUnderWay rides={@my_rides} tours={@my_tours} names_outing={true}/>
  }
  if not @resting.is_empty() {
    <ToursBetweenRides tours={@resting} names_outing={true}/>
  }
  if @my_outings.is_empty() {
    <p class="empty">
      "It takes two to ride. Start an outing and invite a friend, or join one with its code."
    </p>
  } else {
    <ul class="outings">
      for outing in @my_outings { <OutingLink outing={outing}/> }
    </ul>
  }
  <div class="columns">
    <StartForm/>
    <CodeForm/>
  </div>
}

view OutingLink(outing: OutingCard) {
  <li>
    <a class="card" href="/outings/{outing.id}" aria-label={names.shown(outing.name)}>
      <Icon name={icons.trees}/>
      <strong>{names.shown(outing.name)}</strong>
      <small class="muted">{host_and_size(outing)}</small>
    </a>
  </li>
}

fn host_and_size(outing: OutingCard) -> Text {
  "Hosted by {names.shown(outing.host)} · {outing.friend_count.with_noun("person", "people")}"
}

view StartForm() {
  <form
    class="card"
    on.submit={
      id = await Server.outings.start(form)
      form.reset()
      router.push("/outings/{id}")
    }
  >
    <hgroup><h2>"Host your friends"</h2><p>"You pair them up, and you can ride too."</p></hgroup>
    <Field
      label="Outing name"
      name="name"
      placeholder="Sunday in the park"
      required
      autocomplete="off"
    />
    <button class="primary">"Start an outing"</button>
  </form>
}

view CodeForm() {
  <form
    class="card"
    on.submit={
      id = await Server.outings.join(form)
      form.reset()
      router.push("/outings/{id}")
    }
  >
    <hgroup>
      <h2>"Join a friend"</h2><p>"Their outing has a code that they can read out."</p>
    </hgroup>
    <Field
      label="Outing code"
      name="code"
      placeholder="ABCD-2345-EFGH"
      required
      autocomplete="off"
    />
    <button>"Join the outing"</button>
  </form>
}

// Where an invitation's link leads. Opening it joins nothing, until the person says so.
view InvitationScreen(code: Text) at "/join/{code}" in Shell {
  live outing = await Server.outings.invitation(code)

  <title>"Join {names.shown(@outing.name)}"</title>
  <div class="card stack invitation">
    <Icon name={icons.trees}/>
    <hgroup><h1>{names.shown(@outing.name)}</h1><p>{host_and_size(@outing)}</p></hgroup>
    <button
      class="primary"
      on.click={
        id = await Server.outings.join(code)
        router.replace("/outings/{id}")
      }
    >
      "Join the outing"
    </button>
  </div>
}
