// The living butterflies, and the books that account for them. Other modules can only change a
// Population through these methods, so the books balance whatever they do.
import shading { Vec2 }
import ./books { Books, Ledger, balance, has_gained, is_struck_out }
import ./mind { Meal, Mind, Taste, has_learned }
import ./wings { Pane, Pigment, Wings, difference }

// Each release starts a new `cloud`, which its descendants belong to as well. The `body` is
// whatever a butterfly needs to move about, and these rules don't look inside it.
pub data Butterfly<Body> { id: Int, taste: Taste, wings: Wings, cloud: Int, body: Body }

// Only a butterfly's body may change in its lifetime.
pub spec fn is_same_butterfly<Body>(a: Butterfly<Body>, b: Butterfly<Body>) -> Bool {
  a.id == b.id and a.taste == b.taste and a.wings == b.wings and a.cloud == b.cloud
}

// A butterfly as others see it. The id lets a bird keep its eye on one.
pub data Sighting { id: Int, wings: Wings, at: Vec2 }

pub type Population<Body> {
  pub readonly butterflies: List<Butterfly<Body>> = [],
  bitter: Books = Books(),
  tasty: Books = Books(),
  pub readonly next_id: Int = 0,
}
  // Each population is exactly its releases and births minus its deaths.
  claim @butterflies.count(one => one.taste == :bitter) == balance(@bitter.total)
  claim @butterflies.count(one => one.taste == :tasty) == balance(@tasty.total)
  // So is each cloud.
  claim every cloud: Int {
    @butterflies.count(one => one.cloud == cloud and one.taste == :bitter)
      == balance(@bitter.of_cloud(cloud))
  }
  claim every cloud: Int {
    @butterflies.count(one => one.cloud == cloud and one.taste == :tasty)
      == balance(@tasty.of_cloud(cloud))
  }
  // The ids ascend, so no two butterflies share one.
  claim every one in @butterflies { one.id < @next_id }
  claim every later in 0..@butterflies.size {
    every earlier in 0..later { @butterflies[earlier].id < @butterflies[later].id }
  }

// The books have gained this entry under one taste and cloud, and nothing else in them has changed.
pub spec fn is_booked<Body>(
  before: Population<Body>,
  after: Population<Body>,
  taste: Taste,
  cloud: Int,
  entry: Ledger,
) -> Bool {
  (was, now) = (before.books(taste), after.books(taste))
  opposite: Taste = if taste == :bitter { :tasty } else { :bitter }
  has_gained(was.total, now.total, entry)
    and has_gained(was.of_cloud(cloud), now.of_cloud(cloud), entry)
    and (every other: Int { other == cloud or now.of_cloud(other) == was.of_cloud(other) })
    and identical(after.books(opposite), before.books(opposite))
}

pub fn Population.new<Body>() -> Population<Body> { Population {} }

fn Population.books<Body>(self, taste: Taste) -> edit Books {
  if taste == :bitter { @bitter } else { @tasty }
}

pub fn Population.ledger<Body>(self, taste: Taste) -> Ledger { @books(taste).total }

// Only the wild cloud has both tastes.
pub fn Population.cloud_ledger<Body>(self, taste: Taste, cloud: Int) -> Ledger {
  claim balance(result) == @butterflies.count(one => one.cloud == cloud and one.taste == taste)

  @books(taste).of_cloud(cloud)
}

pub fn Population.alive<Body>(self, taste: Taste) -> Int {
  claim result == balance(@ledger(taste))

  @butterflies.count(one => one.taste == taste)
}

pub fn Population.release<Body>(
  edit self,
  taste: Taste,
  wings: Wings,
  cloud: Int,
  take body: Body,
) {
  claim is_booked(old self, self, taste, cloud, Ledger { released: 1 })
  spec new = Butterfly { id: old @next_id, taste, wings, cloud, body: old body }
  claim identical(@butterflies, old @butterflies + [new]) and @next_id == old @next_id + 1

  @butterflies.push(Butterfly { id: @next_id, taste, wings, cloud, body })
  @next_id += 1
  @books(taste).enter(cloud, Ledger { released: 1 })
}

pub data Mutation { pane: Pane, pigment: Pigment }

pub spec fn takes_after<Body>(child: Butterfly<Body>, parent: Butterfly<Body>) -> Bool {
  child.taste == parent.taste
    and child.cloud == parent.cloud
    and difference(parent.wings, child.wings) <= 1
}

pub fn Population.breed<Body>(edit self, parent: Size, mutation: Mutation?, take body: Body) {
  require parent < @butterflies.size
  spec mother = old @butterflies[parent]
  claim is_booked(old self, self, mother.taste, mother.cloud, Ledger { born: 1 })
  claim @butterflies.last() is some(child)
    and identical(@butterflies, old @butterflies + [child])
    and child.id == old @next_id
    and takes_after(child, mother)
    and identical(child.body, old body)
  claim @next_id == old @next_id + 1

  (taste, cloud) = (@butterflies[parent].taste, @butterflies[parent].cloud)
  var wings = @butterflies[parent].wings
  if mutation is some(change) { wings = wings.repainted(change.pane, change.pigment) }
  @butterflies.push(Butterfly { id: @next_id, taste, wings, cloud, body })
  @next_id += 1
  @books(taste).enter(cloud, Ledger { born: 1 })
}

// The butterfly at this index has gone, and all the others are just as they were.
spec fn has_lost_only<Body>(
  before: Population<Body>,
  after: Population<Body>,
  index: Size,
) -> Bool {
  index < before.butterflies.size
    and identical(after.butterflies, before.butterflies[..index] + before.butterflies[index + 1..])
    and after.next_id == before.next_id
}

pub fn Population.die_of_age<Body>(edit self, index: Size) {
  require index < @butterflies.size
  spec dead = old @butterflies[index]
  claim is_booked(old self, self, dead.taste, dead.cloud, Ledger { died_old: 1 })
  claim every one in @butterflies { one.id != dead.id }
  claim has_lost_only(old self, self, index)

  Butterfly { taste, cloud, .. } = @butterflies.remove(index)
  @books(taste).enter(cloud, Ledger { died_old: 1 })
}

// A bird learns the true taste of what it bites. It swallows a tasty butterfly and spits out a
// bitter one, which survives if the bite was gentle. Returns whether the bite was fatal.
pub fn Population.bite<Body>(
  edit self,
  index: Size,
  edit mind: Mind,
  is_gentle: Bool,
) -> ignorable Bool {
  require index < @butterflies.size
  spec prey = old @butterflies[index]
  spec survives = prey.taste == :bitter and is_gentle
  claim has_learned(old mind, mind, Meal { wings: prey.wings, taste: prey.taste })
  claim is_booked(old self, self, prey.taste, prey.cloud, Ledger {
    killed: if survives { 0 } else { 1 },
  })

  claim result == not survives
  claim survives == any one in @butterflies { one.id == prey.id }
  claim if survives { identical(self, old self) } else { has_lost_only(old self, self, index) }

  taste = @butterflies[index].taste
  mind.learn(Meal { wings: @butterflies[index].wings, taste })
  if taste == :bitter and is_gentle { return false }
  cloud = @butterflies.remove(index).cloud
  @books(taste).enter(cloud, Ledger { killed: 1 })
  true
}

// The cloud has left the population and its books, and every other is just as it was.
pub spec fn is_withdrawn<Body>(
  before: Population<Body>,
  after: Population<Body>,
  cloud: Int,
) -> Bool {
  identical(after.butterflies, before.butterflies.filter(one => one.cloud != cloud))
    and after.next_id == before.next_id
    and every taste: Taste {
      is_struck_out(before.books(taste), after.books(taste), cloud)
    }
}

// A cloud's births and deaths go with its releases, or the books wouldn't balance.
pub fn Population.withdraw<Body>(edit self, cloud: Int) {
  claim is_withdrawn(old self, self, cloud)

  @butterflies.retain(one => one.cloud != cloud)
  @bitter.strike_out(cloud)
  @tasty.strike_out(cloud)
}

// `move` isn't told a butterfly's taste, so the way that one flies can't give it away.
pub fn Population.move_each<Body>(edit self, move: fn(Wings, edit Body)) {
  claim identical(@bitter, old @bitter) and identical(@tasty, old @tasty)
  claim @butterflies.size == old @butterflies.size and @next_id == old @next_id
  claim every index, one in @butterflies { is_same_butterfly((old @butterflies)[index], one) }

  for edit one in @butterflies { move(one.wings, edit one.body) }
}

// The sightings are in the butterflies' own order.
pub fn Population.sightings<Body>(self, place: pure fn(Body) -> Vec2) -> List<Sighting> {
  claim result.size == @butterflies.size
  claim every index, one in @butterflies {
    result[index].id == one.id
      and result[index].wings == one.wings
      and identical(result[index].at, place(one.body))
  }

  @butterflies.map(one => Sighting { id: one.id, wings: one.wings, at: place(one.body) })
}

pub spec fn differ_only_in_taste<Body>(a: Population<Body>, b: Population<Body>) -> Bool {
  a.butterflies.size == b.butterflies.size and every index, one in a.butterflies {
    identical(b.butterflies[index], Butterfly { ..one, taste: b.butterflies[index].taste })
  }
}

// Two populations that differ only in their tastes look exactly the same.
pub proof fn taste_is_invisible<Body>(
  a: Population<Body>,
  b: Population<Body>,
  place: pure fn(Body) -> Vec2,
) {
  require differ_only_in_taste(a, b)
  claim identical(a.sightings(place), b.sightings(place))
}
