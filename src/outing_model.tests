// Runs any comings, goings and pairings on the server and on a plain model of NOTES.md, and
// compares what each person is shown after every step.
import calls { ExportCall }
import server/scenarios { TestClient, kill, start }
import ./account { change_name }
import ./main { play }
import ./outings { Party, party }
import ./playing
import ./rides

with scenarios

type Person = hana | pat | kit | oli

// Hana is the host, who does the removing and the pairing. `call_off` is of the newest ride.
type Action =
  | join(Person)
  | leave(Person)
  | remove(Person)
  | rename(Person)
  | change_code(by: Person)
  | pair(parent: Person, child: Person)
  | call_off(by: Person)
  | crash

data ModelRide { parent: Person, child: Person, is_over: Bool = false }

fn ModelRide.has(self, person: Person) -> Bool { @parent == person or @child == person }

// The newest ride is first.
type Model {
  present: List<Person> = [:hana, :pat, :kit, :oli],
  numbers: List<Int> = [1, 2, 3, 4],  // each person's latest
  names: List<Text> = ["Hana", "Pat", "Kit", "Oli"],
  shown_names: List<Text> = ["Hana", "Pat", "Kit", "Oli"],
  code_count: Int = 1,
  rides: List<ModelRide> = [],
}

fn Model.number_of(self, person: Person) -> Int { @numbers[Int(person)] }

fn Model.name_of(self, person: Person) -> Text { @shown_names[Int(person)] }

fn Model.is_free(self, person: Person) -> Bool {
  @present.has(person) and @rides.all(ride => ride.is_over or not ride.has(person))
}

// Returns whether the action is allowed.
fn Model.apply(edit self, action: Action) -> Bool {
  match action {
    :join(person) => if not @present.has(person) {
      taken = @present.map(other => @number_of(other))
      @numbers[Int(person)] = [1, 2, 3, 4].first_where(number => not taken.has(number)) else never
      @present.push(person)
    }
    :leave(person) | :remove(person) => {
      if person is :hana or (action is :leave(_) and not @present.has(person)) { return false }
      if action is :remove(_) { @code_count += 1 }
      @present.retain(other => other != person)
      for edit ride in @rides {
        if ride.has(person) { ride.is_over = true }
      }
    }
    :rename(person) => @names[Int(person)].add("!")
    :change_code(by) => {
      if by is not :hana { return false }
      @code_count += 1
    }
    :pair(parent, child) => {
      if parent == child or not @is_free(parent) or not @is_free(child) { return false }
      @rides.insert(0, ModelRide { parent, child })
    }
    :call_off(by) => {
      if @rides.is_empty() or @rides[0].is_over or not @present.has(by) { return false }
      if by is not :hana and not @rides[0].has(by) { return false }
      @rides[0].is_over = true
    }
    :crash => {}
  }

  for person in @present { @shown_names[Int(person)] = @names[Int(person)] }
  true
}

// The party, with everyone's id, since those who have left can't be looked up.
data Park { party: Party, ids: List<Text> }

fn Park.client(self, person: Person) -> TestClient {
  match person {
    :hana => @party.hana
    :pat => @party.pat
    :kit => @party.kit
    :oli => @party.oli
  }
}

fn Park.id_of(self, person: Person) -> Text { @ids[Int(person)] }

// A refusal has to be the route's own, and not the 500 of a broken rule or a panic.
fn Park.is_accepted<T: Owned>(self, by: Person, call: ExportCall<T>) -> Bool {
  status = @client(by).post_call(call).status()
  expect status < 500
  status == 200
}

fn Park.apply(self, action: Action) -> Bool {
  id = @party.id
  match action {
    :join(person) => @is_accepted(person, Server.outings.join(@party.code()))
    :leave(person) => @is_accepted(person, Server.outings.leave(id))
    :remove(person) => @is_accepted(:hana, Server.outings.remove_friend(id, @id_of(person)))
    :rename(person) => {
      client = @client(person)
      change_name(
        client,
        account.UserName.of("{client.send(Server.account.my_name())}!") else never,
      )
      true
    }
    :change_code(by) => @is_accepted(by, Server.outings.change_code(id))
    :pair(parent, child) =>
      @is_accepted(:hana, Server.rides.pair(id, @id_of(parent), @id_of(child), :orchard))
    :call_off(by) => {
      newest = @party.hana.send(Server.rides.in_outing(id)).first()?.id else "none"
      @is_accepted(by, Server.rides.call_off(newest))
    }
    :crash => {
      kill()
      start([])
      true
    }
  }
}

fn Park.check_view_of(self, person: Person, model: Model) {
  client = @client(person)
  expect client.send(Server.outings.mine()).size == Int(model.present.has(person))
  expect client.send(Server.rides.mine()).size
    == model.rides.count(ride => ride.has(person) and not ride.is_over)
  if not model.present.has(person) {
    expect client.send(Server.rides.in_outing(@party.id)) fails e and e.kind is :not_found
    for card in @party.hana.send(Server.rides.in_outing(@party.id)) {
      expect client.send(Server.playing.ride(card.id)) fails e and e.kind is :not_found
    }

    return
  }

  friends = client.send(Server.outings.one(@party.id)).friends
  expect friends.map(friend => (friend.id, friend.number, friend.name, friend.is_you))
    == model.present.map(it => (@id_of(it), model.number_of(it), model.name_of(it), it == person))
  cards = client.send(Server.rides.in_outing(@party.id))
  expect cards.map(card => (card.parent.id, card.child.id, card.ending is not none))
    == model.rides.map(ride => (@id_of(ride.parent), @id_of(ride.child), ride.is_over))
  expect cards.map(card => (card.parent.name, card.child.name))
    == model.rides.map(ride => (model.name_of(ride.parent), model.name_of(ride.child)))
  expect cards.map(card => client.send(Server.playing.ride(card.id)).replay is not none)
    == model.rides.map(ride => ride.is_over and ride.has(person))
}

test "comings, goings and pairings go as they do in a plain model" (actions: [Action; 14]) {
  set_time_limit(5m)
  play(() => {
    gathered = party()
    park = Park { ids: gathered.page().friends.map(friend => friend.id), party: gathered }
    var model = Model {}
    var codes = Set.of([park.party.code()])

    // Every run has a ride to interrupt, and a code that's been withdrawn.
    var steps: List<Action> = [:pair(:pat, :kit), :change_code(:hana)]
    steps.extend(actions)
    for action in steps {
      expect park.apply(action) == model.apply(action)
      latest = park.party.code()
      codes.add(latest)
      expect codes.size == model.code_count
      for person in Person.all {
        for code in codes {
          if code != latest {
            expect not park.is_accepted(person, Server.outings.join(code))
          }
        }

        park.check_view_of(person, model)
      }
    }

    expect park.is_accepted(:hana, Server.outings.delete(park.party.id))
  })
}
