// The books of one taste, which have a ledger for each cloud and one for them all.

pub data Ledger { released: Int = 0, born: Int = 0, killed: Int = 0, died_old: Int = 0 }

// How many are alive, by the books.
pub spec fn balance(ledger: Ledger) -> Int {
  ledger.released + ledger.born - ledger.killed - ledger.died_old
}

fn Ledger.add(edit self, entry: Ledger) {
  @released += entry.released
  @born += entry.born
  @killed += entry.killed
  @died_old += entry.died_old
}

fn Ledger.subtract(edit self, entry: Ledger) {
  @released -= entry.released
  @born -= entry.born
  @killed -= entry.killed
  @died_old -= entry.died_old
}

pub spec fn has_gained(was: Ledger, now: Ledger, entry: Ledger) -> Bool {
  now.released == was.released + entry.released
    and now.born == was.born + entry.born
    and now.killed == was.killed + entry.killed
    and now.died_old == was.died_old + entry.died_old
}

pub type Books { pub readonly total: Ledger = Ledger {}, by_cloud: Map<Int, Ledger> = Map() }
  // The clouds add up to each entry of the total.
  claim @total.released == @by_cloud.values().sum(ledger => ledger.released)
  claim @total.born == @by_cloud.values().sum(ledger => ledger.born)
  claim @total.killed == @by_cloud.values().sum(ledger => ledger.killed)
  claim @total.died_old == @by_cloud.values().sum(ledger => ledger.died_old)

pub fn Books.new() -> Books { Books {} }

pub fn Books.of_cloud(self, cloud: Int) -> Ledger { @by_cloud.get(cloud) else Ledger {} }

pub fn Books.enter(edit self, cloud: Int, entry: Ledger) {
  claim has_gained(old @total, @total, entry)
  claim has_gained(old @of_cloud(cloud), @of_cloud(cloud), entry)
  claim every other: Int { other == cloud or @of_cloud(other) == old @of_cloud(other) }

  @total.add(entry)
  @by_cloud.get_or_insert(cloud, Ledger {}).add(entry)
}

// The cloud's ledger is blank, the total has lost just what was in it, and no other has changed.
pub spec fn is_struck_out(was: Books, now: Books, cloud: Int) -> Bool {
  now.of_cloud(cloud) == Ledger {}
    and has_gained(now.total, was.total, was.of_cloud(cloud))
    and every other: Int { other == cloud or now.of_cloud(other) == was.of_cloud(other) }
}

pub fn Books.strike_out(edit self, cloud: Int) {
  claim is_struck_out(old self, self, cloud)

  if @by_cloud.swap_remove(cloud) is some(ledger) { @total.subtract(ledger) }
}
