// What has become of each of the viewer's clouds, counting all its descendants.
import ../life/clock { ticks_a_day }
import ../life/valley { Cloud, Valley }
import ../rules/books { Ledger, balance }
import ../rules/wings { Wings, difference }
import ./curve { Curve }

// `ticks` is how long the cloud has lasted, and `commonest` is the wings that most of it wears.
pub type Story {
  pub readonly cloud: Cloud,
  pub readonly books: Ledger,
  pub readonly peak: Int,
  pub readonly curve: Curve = Curve(),
  pub readonly ticks: Int = 0,
  pub readonly commonest: Wings,
}

fn Story.new(cloud: Cloud) -> Story {
  (size, wings) = (cloud.flock.size, cloud.flock.wings)
  var story = Story { cloud, books: Ledger { released: size }, peak: size, commonest: wings }
  story.curve.add(0, size)
  story
}

pub fn Story.alive(self) -> Int {
  claim result == balance(@books)

  @books.released + @books.born - @books.killed - @books.died_old
}

// How long it has lasted, as in "2.3 days".
pub fn Story.days(self) -> Text {
  tenths = tenths_of_days(@ticks)
  "{tenths / 10}.{tenths % 10} days"
}

fn tenths_of_days(ticks: Int) -> Int {
  // A tenth of a day is 3.6 seconds, or 108 ticks.
  claim if ticks >= 0 { result * 108 <= ticks < (result + 1) * 108 }

  ticks * 10 / ticks_a_day
}

fn Story.follow(edit self, valley: Valley) {
  // A story ends with its cloud's last death.
  claim if balance(old @books) == 0 { identical(self, old self) }
  claim identical(@cloud, old @cloud)

  // Until then it has the cloud's own books, and they give the number that are really alive.
  claim if balance(old @books) != 0 {
    @books == valley.population.cloud_ledger(@cloud.flock.taste, @cloud.id)
      and balance(@books) == valley.population.butterflies.count(
        one => one.cloud == @cloud.id and one.taste == @cloud.flock.taste
      )
      and @peak == max(old @peak, balance(@books))
      and @ticks == valley.time.tick - @cloud.time.tick
  }

  if @alive() == 0 { return }
  was = replace(edit @books, valley.population.cloud_ledger(@cloud.flock.taste, @cloud.id))
  @peak = max(@peak, @alive())
  @ticks = valley.time.tick - @cloud.time.tick
  @curve.add(@ticks, @alive())
  if @books == was { return }

  worn = valley.population.butterflies.filter_map(one => if one.cloud == @cloud.id {
    one.wings
  } else {
    none
  })

  if commonest(worn, @cloud.flock.wings) is some(wings) { @commonest = wings }
}

// A tie goes to the wings nearer the painting, and then to those that come first. A cloud's
// butterflies run from the oldest to the youngest.
fn commonest(worn: [Wings], painting: Wings) -> Wings? {
  claim (result is none) == worn.is_empty()
  claim if result is some(best) {
    worn.has(best) and every other in worn {
      (most, rivals) = (worn.count(wings => wings == best), worn.count(wings => wings == other))
      rivals < most
        or (rivals == most and difference(best, painting) <= difference(other, painting))
    }
  }

  var wearers = Map<Wings, Int>()
  for index, wings in worn {
    invariant every seen in worn[..index] { wearers.has(seen) }
    invariant every seen: Wings {
      (wearers.get(seen) else 0) == worn[..index].count(other => other == seen)
    }

    invariant every seen, _ in wearers { worn.has(seen) }

    wearers.get_or_insert(wings, 0) += 1
  }

  wearers.keys().min_by(wings => (-wearers[wings], difference(wings, painting)))
}

// The stories are in the order of their releases.
pub type Stories { pub readonly all: List<Story> = [], clouds_seen: Size = 0 }

pub fn Stories.new() -> Stories { Stories {} }

// Call this after each tick and each release.
pub fn Stories.follow(edit self, valley: Valley) {
  // No story is lost or moved, and one that has ended stays as it was.
  claim @all.size >= old @all.size
  claim every index, was in old @all {
    identical(@all[index].cloud, was.cloud)
      and (balance(was.books) != 0 or identical(@all[index], was))
  }

  // Every story that hasn't ended is up to date.
  claim every story in @all {
    balance(story.books) == 0
      or (story.books == valley.population.cloud_ledger(story.cloud.flock.taste, story.cloud.id)
        and story.ticks == valley.time.tick - story.cloud.time.tick)
  }

  // No story is started for a cloud that was taken back.
  claim every index, story in @all {
    index < old @all.size or not valley.taken_back.has(story.cloud.id)
  }

  for cloud in valley.clouds[@clouds_seen..] {
    if cloud.origin == :viewer and not valley.taken_back.has(cloud.id) { @all.push(Story(cloud)) }
  }

  @clouds_seen = valley.clouds.size
  for edit story in @all { story.follow(valley) }
}

// Call this as soon as a cloud is taken back, or its story would end as if it had died out.
pub fn Stories.forget_taken_back(edit self, valley: Valley) {
  claim identical(@all, (old @all).filter(story => not valley.taken_back.has(story.cloud.id)))

  @all.retain(story => not valley.taken_back.has(story.cloud.id))
}

// The position of the longest-lasting tasty cloud, living or dead. A tie goes to the earlier.
pub fn Stories.record(self) -> Size? {
  claim is_record(result, @all)

  var best: Size? = none
  for index, story in @all {
    is_matched = best is some(rival) and @all[rival].ticks >= story.ticks
    if story.cloud.flock.taste == :tasty and not is_matched { best = index }
  }

  best
}

spec fn is_record(position: Size?, all: [Story]) -> Bool {
  best = position else return every story in all { story.cloud.flock.taste == :bitter }
  best < all.size and all[best].cloud.flock.taste == :tasty and every index, other in all {
    if other.cloud.flock.taste == :tasty {
      if index < best { other.ticks < all[best].ticks } else { other.ticks <= all[best].ticks }
    }
  }
}
