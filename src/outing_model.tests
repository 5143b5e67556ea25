// Runs any comings, goings, pairings and tours on the server and on a plain model of NOTES.md, and
// compares what each person is shown after every step.
import calls { ExportCall }
import server/scenarios { TestClient, kill, start }
import ../share/itinerary { LaterRide }
import ./account { change_name }
import ./board
import ./main { play }
import ./outings { Party, party }
import ./playing
import ./rides
import ./tour_cards
import ./tours

with scenarios

type Person = hana | pat | kit | oli

// Hana is the host, who does the removing and the pairing. `call_off` is of the newest ride,
// and `ready` and `stop` are for the oldest tour that's under way, or else the newest.
type Action =
  | join(Person)
  | leave(Person)
  | remove(Person)
  | rename(Person)
  | change_code(by: Person)
  | pair(parent: Person, child: Person)
  | call_off(by: Person)
  | tour(parent: Person, child: Person)
  | ready(by: Person, timing: Timing)
  | stop(by: Person)
  | crash

// Whether a Ready is for the tour's next ride, the one before that or the one after.
type Timing = timely | late | early

data ModelRide { parent: Person, child: Person, is_over: Bool = false, tour: Int? = none }

fn ModelRide.has(self, person: Person) -> Bool { @parent == person or @child == person }

data ModelTour { riders: List<Person>, ready: List<Person> = [], is_stopped: Bool = false }

// The newest ride is first, and the newest tour last. A tour is known by its position.
type Model {
  present: List<Person> = [:hana, :pat, :kit, :oli],
  numbers: List<Int> = [1, 2, 3, 4],  // each person's latest
  names: List<Text> = ["Hana", "Pat", "Kit", "Oli"],
  shown_names: List<Text> = ["Hana", "Pat", "Kit", "Oli"],
  code_count: Int = 1,
  rides: List<ModelRide> = [],
  tours: List<ModelTour> = [],
  finished: List<Int> = [],  // in the order that they finished
}

fn Model.number_of(self, person: Person) -> Int { @numbers[Int(person)] }

fn Model.name_of(self, person: Person) -> Text { @shown_names[Int(person)] }

fn Model.is_free(self, person: Person) -> Bool {
  @present.has(person)
    and @rides.all(ride => ride.is_over or not ride.has(person))
    and @tours_of(person).is_empty()
}

fn Model.tours_where(self, is_wanted: fn(Int) -> Bool) -> List<Int> {
  List.filled_by(@tours.size, at => at).filter(at => is_wanted(at))
}

fn Model.under_way(self) -> List<Int> {
  @tours_where(at => not @tours[at].is_stopped and not @finished.has(at))
}

fn Model.tours_of(self, person: Person) -> List<Int> {
  @under_way().filter(at => @tours[at].riders.has(person))
}

// Oldest first.
fn Model.rides_of(self, tour: Int) -> List<ModelRide> {
  @rides.filter(ride => ride.tour == tour).reversed()
}

fn Model.chosen_tour(self) -> Int { @under_way().first() else @tours.size - 1 }

fn Model.ride_number(self, timing: Timing) -> LaterRide {
  (@rides_of(@chosen_tour()).size + [1, 0, 2][Int(timing)]).clamp(2, 6)
}

fn Model.stop(edit self, tour: Int) {
  @tours[tour] = ModelTour { ..@tours[tour], ready: [], is_stopped: true }
  for edit ride in @rides {
    if ride.tour == tour { ride.is_over = true }
  }
}

fn Model.say_ready(edit self, by: Person, tour: Int, number: Int) -> Bool {
  if not @tours_of(by).has(tour) { return false }
  so_far = @rides_of(tour)
  if number <= so_far.size { return true }
  if number != so_far.size + 1 or so_far.any(ride => not ride.is_over) { return false }
  if not @tours[tour].ready.has(by) { @tours[tour].ready.push(by) }
  if @tours[tour].ready.size == 2 {
    @tours[tour].ready = []
    last = so_far[number - 2]
    @rides.insert(0, ModelRide { parent: last.child, child: last.parent, tour })
  }

  true
}

// Returns whether the action is allowed.
fn Model.apply(edit self, action: Action) -> Bool {
  match action {
    :join(person) => if not @present.has(person) {
      taken = @present.map(other => @number_of(other))
      @numbers[Int(person)] = [1, 2, 3, 4].first_where(number => not taken.has(number)) else never
      @present.push(person)
    }
    :leave(person) | :remove(person) => {
      if person is :hana or (action is :leave(_) and not @present.has(person)) { return false }
      if action is :remove(_) { @code_count += 1 }
      @present.retain(other => other != person)
      for tour in @tours_of(person) { @stop(tour) }
      for edit ride in @rides {
        if ride.has(person) { ride.is_over = true }
      }
    }
    :rename(person) => @names[Int(person)].add("!")
    :change_code(by) => {
      if by is not :hana { return false }
      @code_count += 1
    }
    :pair(parent, child) => {
      if parent == child or not @is_free(parent) or not @is_free(child) { return false }
      @rides.insert(0, ModelRide { parent, child })
    }
    :call_off(by) => {
      if @rides.is_empty() or @rides[0].is_over or not @present.has(by) { return false }
      if by is not :hana and not @rides[0].has(by) { return false }
      @rides[0].is_over = true
      if @rides[0].tour is some(tour) and @rides_of(tour).size == 6 { @finished.push(tour) }
    }
    :tour(parent, child) => {
      if parent == child or not @is_free(parent) or not @is_free(child) { return false }
      @rides.insert(0, ModelRide { parent, child, tour: @tours.size })
      @tours.push(ModelTour { riders: [parent, child] })
    }
    :ready(by, timing) => return @say_ready(by, @chosen_tour(), @ride_number(timing))
    :stop(by) => {
      tour = @chosen_tour()
      if not @under_way().has(tour) or (by is not :hana and not @tours_of(by).has(tour)) {
        return false
      }

      @stop(tour)
    }
    :crash => {}
  }

  for person in @present { @shown_names[Int(person)] = @names[Int(person)] }
  true
}

// The party, with everyone's id, since those who have left can't be looked up.
data Park { party: Party, ids: List<Text> }

fn Park.client(self, person: Person) -> TestClient {
  match person {
    :hana => @party.hana
    :pat => @party.pat
    :kit => @party.kit
    :oli => @party.oli
  }
}

fn Park.id_of(self, person: Person) -> Text { @ids[Int(person)] }

// A refusal has to be the route's own, and not the 500 of a broken rule or a panic.
fn Park.is_accepted<T: Owned>(self, by: Person, call: ExportCall<T>) -> Bool {
  status = @client(by).post_call(call).status()
  expect status < 500
  status == 200
}

// Oldest first.
fn Park.tour_ids(self) -> List<Text> {
  @party.hana.send(Server.board.in_outing(@party.id)).map(it => copy it.tour.id).sorted()
}

// `model` only says which tour and which ride the action is for.
fn Park.apply(self, action: Action, model: Model) -> Bool {
  id = @party.id
  tour_id = @tour_ids().get(model.chosen_tour()) else "none"
  match action {
    :join(person) => @is_accepted(person, Server.outings.join(@party.code()))
    :leave(person) => @is_accepted(person, Server.outings.leave(id))
    :remove(person) => @is_accepted(:hana, Server.outings.remove_friend(id, @id_of(person)))
    :rename(person) => {
      client = @client(person)
      change_name(
        client,
        account.UserName.of("{client.send(Server.account.my_name())}!") else never,
      )
      true
    }
    :change_code(by) => @is_accepted(by, Server.outings.change_code(id))
    :pair(parent, child) =>
      @is_accepted(:hana, Server.rides.pair(id, @id_of(parent), @id_of(child), :orchard))
    :call_off(by) => {
      newest = @party.hana.send(Server.rides.in_outing(id)).first()?.id else "none"
      @is_accepted(by, Server.rides.call_off(newest))
    }
    :tour(parent, child) =>
      @is_accepted(:hana, Server.tours.start(id, @id_of(parent), @id_of(child)))
    :ready(by, timing) =>
      @is_accepted(by, Server.tours.ready(id, tour_id, model.ride_number(timing)))
    :stop(by) => @is_accepted(by, Server.tours.stop(id, tour_id))
    :crash => {
      kill()
      start([])
      true
    }
  }
}

fn Park.check_view_of(self, person: Person, model: Model) {
  client = @client(person)
  expect client.send(Server.outings.mine()).size == Int(model.present.has(person))
  expect client.send(Server.rides.mine()).size
    == model.rides.count(ride => ride.has(person) and not ride.is_over)
  expect client.send(Server.tour_cards.mine()).size == model.tours_of(person).size
  if not model.present.has(person) {
    expect client.send(Server.board.in_outing(@party.id)) fails e and e.kind is :not_found
    expect client.send(Server.rides.in_outing(@party.id)) fails e and e.kind is :not_found
    for card in @party.hana.send(Server.rides.in_outing(@party.id)) {
      expect client.send(Server.playing.ride(card.id)) fails e and e.kind is :not_found
    }

    return
  }

  friends = client.send(Server.outings.one(@party.id)).friends
  expect friends.map(friend => (friend.id, friend.number, friend.name, friend.is_you))
    == model.present.map(it => (@id_of(it), model.number_of(it), model.name_of(it), it == person))
  cards = client.send(Server.rides.in_outing(@party.id))
  expect cards.map(card => (card.parent.id, card.child.id, card.ending is not none))
    == model.rides.map(ride => (@id_of(ride.parent), @id_of(ride.child), ride.is_over))
  expect cards.map(card => (card.parent.name, card.child.name))
    == model.rides.map(ride => (model.name_of(ride.parent), model.name_of(ride.child)))
  expect cards.map(card => client.send(Server.playing.ride(card.id)).replay is not none)
    == model.rides.map(ride => ride.is_over and ride.has(person))
  @check_board_of(person, model)
}

// No ride here earns a star, so all the finished tours share first place.
fn Park.check_board_of(self, person: Person, model: Model) {
  standings = @client(person).send(Server.board.in_outing(@party.id))
  stopped = model.tours_where(at => model.tours[at].is_stopped)
  (ids, order) = (@tour_ids(), model.under_way() + model.finished + stopped.reversed())
  expect standings.map(it => copy it.tour.id) == order.map(at => copy ids[at])
  for i, at in order {
    (shown, tour) = (standings[i].tour, model.tours[at])
    expect standings[i].place == if model.finished.has(at) { some(1) } else { none }
    expect (shown.ending == some(:stopped)) == tour.is_stopped
    expect [copy shown.first.name, copy shown.second.name]
      == tour.riders.map(it => model.name_of(it))
    expect shown.rides.map(ride => ride.stars is not none)
      == model.rides_of(at).map(it => it.is_over)
    expect shown.ready?.id == tour.ready.first().map(it => @id_of(it))
  }
}

fn compare(steps: [Action]) {
  play(() => {
    gathered = party()
    park = Park { ids: gathered.page().friends.map(friend => friend.id), party: gathered }
    var model = Model {}
    var codes = Set.of([park.party.code()])

    for action in steps {
      is_accepted = park.apply(action, model)
      expect is_accepted == model.apply(action)
      latest = park.party.code()
      codes.add(latest)
      expect codes.size == model.code_count
      for person in Person.all {
        for code in codes {
          if code != latest {
            expect not park.is_accepted(person, Server.outings.join(code))
          }
        }

        park.check_view_of(person, model)
      }
    }

    expect park.is_accepted(:hana, Server.outings.delete(park.party.id))
  })
}

test "comings, goings and pairings go as they do in a plain model" (actions: [Action; 14]) {
  set_time_limit(5m)

  // Every run has a ride to interrupt, and a code that's been withdrawn.
  var steps: List<Action> = [:pair(:pat, :kit), :change_code(:hana)]
  steps.extend(actions)
  compare(steps)
}

// A step of Pat and Kit's tour. By itself a run would seldom get past its first ride.
type TourStep = go_on | end_ride | half_ready | other(Action)

fn actions_of(step: TourStep) -> List<Action> {
  match step {
    :go_on => [:call_off(:hana), :ready(:kit, :timely), :ready(:pat, :timely)]
    :end_ride => [:call_off(:pat)]
    :half_ready => [:ready(:pat, :timely)]
    :other(action) => [action]
  }
}

test "tours go as they do in a plain model" (lead: u8, tour_steps: [TourStep; 10]) {
  set_time_limit(5m)
  var steps: List<Action> = [:tour(:pat, :kit)]
  for _ in 0..lead % 6 { steps.append(actions_of(:go_on)) }
  compare(steps + tour_steps.flat_map(step => actions_of(step)))
}
