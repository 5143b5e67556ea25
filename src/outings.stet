// Outings, which are the groups of friends that a host pairs up.
import calls
import server/backend { After, Tx, User }
import ./access
import ./account
import ./invite_codes
import ./numbers
import ./parting
import ./quotas
import ./rides
import ./state { Membership, Outing, State }
import ./tours

pub type OutingName = state.OutingName

pub data OutingCard { key id: Text, name: Text, host: Text, friend_count: Int }
pub data Friend { key id: Text, number: Int, name: Text, is_host: Bool, is_you: Bool }

pub data OutingPage {
  name: Text,
  is_hosting: Bool,
  code: Text?,
  friends: List<Friend>,  // in the order that they joined
}

fn card(db: State, id: Str, outing: Outing) -> OutingCard {
  OutingCard {
    id,
    name: outing.name,
    host: account.name_of(db, outing.host_id),
    friend_count: db.friends.count_under(id),
  }
}

export query mine(user: User, db: State) -> List<OutingCard> {
  claim if succeeds {
    (every listed in result { db.is_in(user.id, listed.id) }) and every id: Text {
      if db.is_in(user.id, id) { result.any(listed => listed.id == id) }
    }
  }

  access.outing_ids(db, user).map(id => card(db, id, access.outing(db, user, id)))
}

export query one(user: User, db: State, id: Text) -> OutingPage {
  // Just its friends see an outing, and just its host sees the code.
  claim succeeds == db.is_in(user.id, id)
  claim if succeeds and db.outings.row(id) is some(saved) {
    result.code == if saved.host_id == user.id { some(saved.code) } else { none }
  }

  claim if succeeds {
    every friend in result.friends {
      db.friends.row((id, friend.id))?.number == friend.number
        and friend.is_you == (friend.id == user.id)
    }
  }

  outing = access.outing(db, user, id)
  by_arrival =
    db.friends.all().under(id).to_list().sorted_by(((_, membership)) => membership.joined)
  OutingPage {
    name: outing.name,
    is_hosting: access.is_host(user, outing),
    code: access.invite_code(user, outing),
    friends: by_arrival.map((((_, person_id), membership)) => Friend {
      id: person_id,
      number: membership.number else panic("older rows are numbered as the server starts"),
      name: account.name_of(db, person_id),
      is_host: person_id == outing.host_id,
      is_you: access.is_you(user, person_id),
    }),
  }
}

// ## Starting and joining

// A transaction can't draw random numbers, so the code is drawn first, and `save` is the change.
export mutation start(_: User, name: OutingName) -> After<NewOuting, Text> {
  After(NewOuting { name, code: invite_codes.draw() })
}

data NewOuting { name: OutingName, code: Text }

NewOuting is backend.Change {
  fn save(self, user: User, edit db: State, edit tx: Tx) -> Text {
    id = tx.new_id()
    db.outings.insert(id, Outing { name: @name, host_id: user.id, code: @code })
    add_friend(edit db, id, user, tx.now)
    id
  }
}

export query invitation(_: User, db: State, code: Text) -> OutingCard {
  // Without its code, nobody learns what an outing is called.
  claim if succeeds {
    db.outings.row(result.id) is some(opened)
      and invite_codes.key_of(opened.code) == invite_codes.key_of(code)
  }

  (id, outing) = access.outing_by_code(db, code)
  card(db, id, outing)
}

// Returns the outing's id. Joining again changes nothing.
export mutation join(user: User, edit db: State, edit tx: Tx, code: Text) -> Text {
  claim if succeeds {
    db.is_in(user.id, result)
      and db.friends.differs_only_at((old db).friends, (result, user.id))
      and db.outings.row(result) is some(opened)
      and invite_codes.key_of(opened.code) == invite_codes.key_of(code)
  }

  claim if succeeds {
    if (old db).is_in(user.id, result) {
      identical(db, old db)
    } else {
      db.friends.row((result, user.id))?.number is some(number)
        and numbers.is_lowest_free(old db, result, number)
    }
  }

  (id, _) = access.outing_by_code(db, code)
  if not db.friends.has((id, user.id)) { add_friend(edit db, id, user, tx.now) }
  id
}

fn add_friend(edit db: State, outing_id: Str, user: User, joined: Moment) {
  if db.outing_count(user.id) >= quotas.max_outings {
    fail calls.invalid(
      "You can be in up to {quotas.max_outings} outings. Leave or delete one first."
    )
  }

  number = numbers.lowest_free(db, outing_id)
  db.friends.insert((outing_id, user.id), Membership { joined, number })
}

// For a code that has got out. Those who have already joined with it stay.
export mutation change_code(_: User, id: Text) -> After<CodeChange, ()> {
  After(CodeChange { id, new_code: invite_codes.draw() })
}

data CodeChange { id: Text, new_code: Text }

CodeChange is backend.Change {
  fn save(self, user: User, edit db: State, edit _tx: Tx) {
    claim succeeds
      == ((old db).is_in(user.id, @id) and (old db).outings.row(@id)?.host_id == user.id)
    claim if succeeds and (old db).outings.row(@id) is some(was) {
      db.outings.row(@id) == Outing { ..was, code: @new_code }
    }

    // Nobody is put out, and no ride is touched.
    claim identical(db, State { ..old db, outings: db.outings })
      and db.outings.differs_only_at((old db).outings, @id)

    outing = access.hosted_outing(db, user, @id)
    db.outings.put(@id, Outing { ..outing, code: @new_code })
  }
}

// ## Parting

export mutation leave(user: User, edit db: State, id: Text) {
  // Any friend but the host can leave, whatever state their ride is in.
  claim succeeds == ((old db).is_in(user.id, id) and (old db).outings.row(id)?.host_id != user.id)
  claim if succeeds {
    not db.is_in(user.id, id) and db.friends.differs_only_at((old db).friends, (id, user.id))
  }

  claim if succeeds and (old db).current_tour(id, user.id) is some(tour_id) {
    db.tours.row((id, tour_id))?.ending == some(:stopped)
  }

  _ = access.outing_to_leave(db, user, id)
  tours.stop_for(edit db, user, id, user.id)
  rides.call_off_for(edit db, user, id, user.id)
  parting.take_out(edit db, id, user.id)
}

// The outing gets a new code too, even if they've just left, or they could walk straight back in.
export mutation remove_friend(_: User, id: Text, friend_id: Text) -> After<Removal, ()> {
  After(Removal { id, friend_id, new_code: invite_codes.draw() })
}

data Removal { id: Text, friend_id: Text, new_code: Text }

Removal is backend.Change {
  fn save(self, user: User, edit db: State, edit _tx: Tx) {
    // Nothing that the friend does can stop their host from shutting them out.
    claim succeeds
      == ((old db).is_in(user.id, @id)
        and (old db).outings.row(@id)?.host_id == user.id
        and @friend_id != user.id)
    claim if succeeds {
      not db.is_in(@friend_id, @id)
        and db.friends.differs_only_at((old db).friends, (@id, @friend_id))
        and db.outings.row(@id)?.code == @new_code
    }

    claim if succeeds and (old db).current_tour(@id, @friend_id) is some(tour_id) {
      db.tours.row((@id, tour_id))?.ending == some(:stopped)
    }

    outing = access.hosted_outing(db, user, @id)
    if @friend_id == outing.host_id { fail calls.invalid("The host can't be removed.") }
    tours.stop_for(edit db, user, @id, @friend_id)
    rides.call_off_for(edit db, user, @id, @friend_id)
    parting.take_out(edit db, @id, @friend_id)
    db.outings.put(@id, Outing { ..outing, code: @new_code })
  }
}

export mutation delete(user: User, edit db: State, id: Text) {
  _ = access.hosted_outing(db, user, id)
  ride_ids = access.ride_ids(db, user, id)
  for done, ride_id in ride_ids {
    invariant every i in 0..done { db.rides.row(ride_ids[i]) is none }
    invariant every key: (Text, Int, Text) {
      if db.call_outs.row(key) is not none {
        identical(db.rides.row(key.0), (old db).rides.row(key.0))
      }
    }

    _ = db.call_outs.remove_range(:under(ride_id))
    db.rides.remove(ride_id)
  }

  _ = db.friends.remove_range(:under(id))
  _ = db.parting_names.remove_range(:under(id))
  _ = db.tours.remove_range(:under(id))
  db.outings.remove(id)

  // The store's rules need to know that nothing of it is left.
  prove db.friends.count_under(id) == 0 and db.parting_names.count_under(id) == 0
  prove db.rides.count_by(it => it.outing, id) == 0
}
