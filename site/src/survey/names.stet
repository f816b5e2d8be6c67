// Names each fashion by its color and a nickname, as in "Ruby lancers".
part of fashions

const nicknames = [
  "heralds", "jesters", "admirals", "lancers", "hussars", "corsairs", "pipers", "regents",
  "dandies", "sentinels", "pilgrims", "rogues", "minstrels",
]

// As many nicknames rest as can be spared, so that a name isn't back while its end is in the news.
const resting_count = nicknames.size - slot_count

expect nicknames.size > slot_count and Set.of(nicknames).size == nicknames.size

// A fashion's id decides its nickname, which is a position in `nicknames`.
fn nickname_for(id: Int) -> Int { id % nicknames.size }

fn Fashion.nickname(self) -> Int { nickname_for(@id) }

pub fn Fashion.name(self) -> Text { "{keynote(@wings).label} {nicknames[@nickname()]}" }

// The color that a pattern is known by. That's only ink or chalk if it has little else.
pub fn keynote(wings: Wings) -> Pigment {
  Pigment.all.max_by(
    pigment => wings.panes.count(pane => pane == pigment)
      * (if pigment is :ink | :chalk { 1 } else { 4 })
  ) else :ink
}

spec fn have_own_nicknames(fashions: [Fashion]) -> Bool {
  every later in 0..fashions.size {
    every earlier in 0..later { fashions[earlier].nickname() != fashions[later].nickname() }
  }
}

// The next id whose nickname is neither in use nor resting. If a slot is free, a nickname is too.
fn Fashions.id_with_free_nickname(self) -> Int {
  var id = @next_id
  while @resting.has(nickname_for(id))
      or @current.any(other => other.nickname() == nickname_for(id)) {
    id += 1
  }

  id
}

// If that makes too many, those that have rested longest are free again.
fn Fashions.rest_nicknames(edit self, ended: [Fashion]) {
  for fashion in ended { @resting.push(fashion.nickname()) }
  while @resting.size > resting_count { _ = @resting.remove(0) }
}
