// The whole living valley. It knows nothing of the page or the GPU, and a seed decides all that
// happens in it, apart from what the viewer releases and takes back.
import math { tau }
import shading { Vec2, direction }
import ../rules/books { Ledger }
import ../rules/mind { Mind, Taste }
import ../rules/population { Population, is_booked, is_same_butterfly, is_withdrawn, takes_after }
import ../rules/wings { Wings }
import ./bird { Bird }
import ./breeding
import ./clock { Time, tick_seconds }
import ./dice { Dice }
import ./flight { Body }
import ./founders
import ./garden { Garden }
import ./hunt { Bite, acts_on_its_judgment, has_bitten }
import ./land { Land }
import ./migrants { Flock }
import ./roosts { Roosts }

// The butterflies that the valley starts with belong to this cloud, which isn't listed in `clouds`.
pub const wild_cloud = 0

// Some of the founding fashions have impostors already, and one is close to being found out.
const first_impostors = [0, 0, 70, 25, 0, 6]

// A bite is kept for this long, so that it can be shown.
pub const bite_ticks = 45

pub type Origin = viewer | wind

// A flock that was released. `risk` is how risky its wings looked there and then.
pub data Cloud { key id: Int, flock: Flock, time: Time, risk: Int, origin: Origin }

pub const cloud_size = 40

// The viewer can't add to a crowd beyond this, which keeps the page quick.
pub const most_butterflies = 2400

// A cloud whose id is in `taken_back` keeps its place in `clouds`, so no other is given that id.
pub type Valley {
  pub readonly land: Land,
  pub readonly garden: Garden,
  pub readonly population: Population<Body> = Population(),
  pub readonly birds: List<Bird>,
  pub readonly bites: List<Bite> = [],
  pub readonly time: Time = Time {},
  pub readonly clouds: List<Cloud> = [],
  pub readonly taken_back: Set<Int> = Set(),
  roosts: Roosts,
  dice: Dice,
}
  claim every bird in @birds { acts_on_its_judgment(bird, @population) }
  // A cloud that was taken back never has a butterfly again.
  claim every one in @population.butterflies { not @taken_back.has(one.cloud) }
  claim every id in @taken_back { 1 <= id <= @clouds.size }
  // The clouds are numbered from 1, in the order that they came.
  claim every index, cloud in @clouds { cloud.id == index + 1 }

pub fn Valley.new(seed: u32) -> Valley {
  var valley = Valley.empty(seed)
  var unplaced = copy founders.all
  turn = valley.dice.fraction()
  for k in 0..founders.all.size {
    wings = unplaced.remove(valley.dice.below(unplaced.size))
    center = homeland(k, turn)
    valley.settle(:bitter, wings, center, 135 - first_impostors[k] / 2)
    valley.settle(:tasty, wings, center, first_impostors[k])
  }

  valley
}

// The first fashion starts in the middle, and the other five in a ring around it.
fn homeland(fashion: Int, turn: F32) -> Vec2 {
  if fashion == 0 { return land.size / 2 }
  outward = direction((turn + F32(fashion) / 5) * tau)
  land.inside(land.size / 2 + outward * land.size * 0.42, 27)
}

// A valley that has no butterflies yet.
fn Valley.empty(seed: u32) -> Valley {
  var dice = Dice(seed)
  meadow = Land(edit dice)
  birds = meadow.trees.map(tree => Bird(tree, edit dice))
  Valley { garden: Garden(meadow), roosts: Roosts(meadow.bushes), land: meadow, birds, dice }
}

fn Valley.settle(edit self, taste: Taste, wings: Wings, center: Vec2, count: Int) {
  for _ in 0..count {
    at = land.inside(@dice.near(center, 33))
    grown = Body { ..Body(at, @land.nearest_bush(at), edit @dice), age: clock.ticks_a_day }
    @population.release(taste, wings, wild_cloud, grown)
  }
}

// The cloud with this id, even if it has died out or been taken back.
pub fn Valley.cloud(self, id: Int) -> read Cloud? { @clouds.get(id - 1) }

// It's the wild cloud's until another has come.
pub fn Valley.latest_cloud_id(self) -> Int { @clouds.last()?.id else wild_cloud }

// Lets the viewer's butterflies go. Returns false if the valley has no room for them.
pub fn Valley.release(edit self, taste: Taste, wings: Wings, at: Vec2) -> Bool {
  claim result == (old @population.butterflies.size + 40 <= 2400)
  claim if not result { identical(self, old self) }

  // Exactly forty join, as a new cloud, and no bird learns anything from that.
  claim if result {
    @clouds.last() is some(cloud)
      and identical(@clouds, old @clouds + [cloud])
      and cloud.id == @clouds.size
      and cloud.origin == :viewer
      and (cloud.flock.taste, cloud.flock.wings) == (taste, wings)
      and cloud.flock.size == 40
      and cloud.time == @time
      and cloud.risk == old @local_risk(wings, at)
      and has_joined(old @population, @population, cloud, 40)
  }

  claim identical(@birds, old @birds)
  claim identical(@taken_back, old @taken_back)

  if @population.butterflies.size + cloud_size > most_butterflies { return false }

  // The risk is the one that the viewer was shown, though a cloud can't come down in the forest.
  @add_cloud(
    Flock { taste, wings, at: land.inside(at, 3), size: cloud_size },
    @local_risk(wings, at),
    :viewer,
  )
  true
}

// This many of a cloud have been added and booked, and every other butterfly is just as it was.
spec fn has_joined(
  before: Population<Body>,
  after: Population<Body>,
  cloud: Cloud,
  count: Size,
) -> Bool {
  residents = before.butterflies.size
  after.butterflies.size == residents + count
    and after.next_id == before.next_id + count
    and is_booked(before, after, cloud.flock.taste, cloud.id, Ledger { released: count })
    and every index, one in after.butterflies {
      if index < residents {
        identical(one, before.butterflies[index])
      } else {
        one.id >= before.next_id
          and one.taste == cloud.flock.taste
          and one.wings == cloud.flock.wings
          and one.cloud == cloud.id
      }
    }
}

fn Valley.add_cloud(edit self, flock: Flock, risk: Int, origin: Origin) {
  spec cloud = Cloud { id: old @clouds.size + 1, flock, time: old @time, risk, origin }
  claim identical(@clouds, old @clouds + [cloud])
  claim has_joined(old @population, @population, cloud, flock.size)

  id = @latest_cloud_id() + 1
  @clouds.push(Cloud { id, flock, time: @time, risk, origin })
  for released in 0..flock.size {
    invariant has_joined(old @population, @population, cloud, released)

    at = @dice.near(flock.at, 3)
    var body = Body(at, @land.nearest_bush(at), edit @dice)
    if @time.is_night() { body.go_to_bed(@roosts.take_seat(flock.wings, at, @land)) }
    @population.release(flock.taste, flock.wings, id, body)
  }
}

// The viewer has a day in which to take back a cloud, if it lives that long.
pub fn Valley.can_take_back(self, id: Int) -> Bool {
  // A day is 36 seconds, or 1,080 ticks.
  claim result
    == (1 <= id <= @clouds.size
      and @clouds[id - 1].origin == :viewer
      and @time.tick - @clouds[id - 1].time.tick < 1080
      and any one in @population.butterflies { one.cloud == id })

  cloud = @cloud(id) else return false
  cloud.origin == :viewer
    and @time.tick - cloud.time.tick < clock.ticks_a_day
    and @population.butterflies.any(one => one.cloud == id)
}

// Returns false if this cloud can't be taken back.
pub fn Valley.take_back(edit self, id: Int) -> Bool {
  claim result == old @can_take_back(id)
  claim if not result { identical(self, old self) }
  claim if result { is_withdrawn(old @population, @population, id) }
  claim every other: Int {
    @taken_back.has(other) == ((old @taken_back).has(other) or (result and other == id))
  }

  // No other cloud loses a butterfly, whatever it wears and wherever it is.
  claim every one in old @population.butterflies {
    one.cloud == id or any kept in @population.butterflies { identical(kept, one) }
  }

  // No bird forgets a meal, and no time passes.
  claim identical(@birds, old @birds) and @time == old @time and identical(@clouds, old @clouds)

  if not @can_take_back(id) { return false }
  for one in @population.butterflies {
    if one.cloud == id and one.body.errand is :homing(seat) | :sleeping(seat) {
      @roosts.give_up(seat)
    }
  }

  @population.withdraw(id)
  @taken_back.add(id)
  true
}

// How risky these wings look to the bird whose nest is nearest.
pub fn Valley.local_risk(self, wings: Wings, at: Vec2) -> Int {
  neighbor = @birds.min_by(bird => (bird.nest - at).length_squared()) else return 0
  neighbor.mind.risk(wings)
}

// Moves the valley on by one tick.
pub fn Valley.step(edit self) {
  spec residents = old @population.butterflies

  // The birds hunt once. Nothing moves one or changes its mind outside its turn, which is proved to
  // ignore tastes.
  claim hunt.step.calls.size == 1
  claim never uses Bird.step except [hunt.take_turn]
  claim never uses Bird.start_tasting except [hunt.take_turn]
  claim never uses Mind.learn except [hunt.take_turn]
  claim never uses Mind.grow_hungrier except [hunt.take_turn]

  // A bird's meals are changed only by its own bite.
  claim @birds.size == old @birds.size
  claim every index, bird in @birds {
    bird.mind.meals == (old @birds)[index].mind.meals
      or any prey in residents { has_bitten((old @birds)[index], bird, prey) }
  }

  // Each butterfly is a resident that has kept its wings, taste and cloud, or a resident's child,
  // or one of a new cloud.
  claim every one in @population.butterflies {
    if one.id < old @population.next_id {
      any resident in residents { is_same_butterfly(resident, one) }
    } else {
      old @clouds.size < one.cloud <= @clouds.size
        or any parent in residents { takes_after(one, parent) }
    }
  }

  // Nothing is booked as a release but a new cloud, at its full size and under its own taste.
  claim every taste: Taste {
    @population.ledger(taste).released - old @population.ledger(taste).released
      == released_in(@clouds, taste) - released_in(old @clouds, taste)
  }

  // A resident only dies of a bite or of old age.
  claim every resident in residents {
    (any one in @population.butterflies { is_same_butterfly(resident, one) })
      or (any index, bird in @birds { has_bitten((old @birds)[index], bird, resident) })
      or resident.body.age + 1 >= resident.body.lifespan
  }

  // A cloud that was taken back stays so.
  claim identical(@taken_back, old @taken_back)

  @time.tick += 1
  if @time.since_dawn() == clock.dusk { @gather_at_roosts() }
  if @time.since_dawn() == 0 { @greet_dawn() }
  if @time.since_dawn() == clock.dusk / 3 { @admit_migrants() }
  @garden.refill(tick_seconds)
  @let_butterflies_fly()
  @let_birds_hunt()
  @bury_the_old()
}

spec fn released_in(clouds: [Cloud], taste: Taste) -> Int {
  clouds.sum(cloud => if cloud.flock.taste == taste { Int(cloud.flock.size) } else { 0 })
}

// Every resident is still in its place in the list, and this many ticks nearer the end of its life.
spec fn has_aged(before: Population<Body>, after: Population<Body>, ticks: Int) -> Bool {
  before.butterflies.size <= after.butterflies.size and every index, was in before.butterflies {
    now = after.butterflies[index]
    is_same_butterfly(was, now)
      and now.body.age == was.body.age + ticks
      and now.body.lifespan == was.body.lifespan
  }
}

fn Valley.gather_at_roosts(edit self) {
  claim has_aged(old @population, @population, 0)

  @roosts = Roosts(@land.bushes)
  @population.move_each(
    (wings, edit body) => body.go_to_bed(@roosts.take_seat(wings, body.at, @land))
  )
}

fn Valley.greet_dawn(edit self) {
  claim has_aged(old @population, @population, 0)

  breeding.hatch_broods(edit @population, edit @dice)
  @population.move_each((_, edit body) => body.wake(edit @dice))
}

fn Valley.admit_migrants(edit self) {
  claim has_aged(old @population, @population, 0)

  arriving = match @time.day() % 9 {
    3 | 7 => migrants.impostors(@population.butterflies, edit @dice)
    0 | 5 => migrants.pioneers(@population.butterflies, @land.bushes, edit @dice)
    else => none
  }

  if arriving is some(flock) { @add_cloud(flock, @local_risk(flock.wings, flock.at), :wind) }
}

fn Valley.let_butterflies_fly(edit self) {
  claim has_aged(old @population, @population, 1)

  @population.move_each((_, edit body) => body.step(edit @garden, edit @dice))
}

fn Valley.let_birds_hunt(edit self) {
  @bites.retain(bite => @time.tick - bite.tick < bite_ticks)
  @bites += hunt.step(edit @birds, edit @population, @time, edit @dice)
}

fn Valley.bury_the_old(edit self) {
  spec young = (old @population.butterflies).filter(one => one.body.age < one.body.lifespan)
  claim identical(@population.butterflies, young)
  claim has_only_booked_old_age(old @population, @population)

  while @population.butterflies.find_where(one => one.body.age >= one.body.lifespan)
      is some(index) {
    invariant identical(
      @population.butterflies.filter(one => one.body.age < one.body.lifespan),
      young,
    )
    invariant has_only_booked_old_age(old @population, @population)

    @population.die_of_age(index)
  }
}

spec fn has_only_booked_old_age(before: Population<Body>, after: Population<Body>) -> Bool {
  after.next_id == before.next_id and every taste: Taste {
    after.ledger(taste) == Ledger { ..before.ledger(taste), died_old: after.ledger(taste).died_old }
  }
}
