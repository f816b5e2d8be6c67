// Notices the turns in the valley's story, and puts them in words.
import ../life/valley { Cloud, Valley }
import ./fashions { Fashion }

// The gap between these percentages keeps a wavering fashion out of the news.
const respected_from = 72
const exposed_below = 48

type Standing = unknown | respected | exposed

data Note { name: Text, standing: Standing }

// `notes` are kept by fashion id, and `living_clouds` are the viewer's that still have descendants.
pub type Chronicle {
  notes: Map<Int, Note> = Map(),
  clouds_seen: Size = 0,
  living_clouds: List<Cloud> = [],
}

pub fn Chronicle.new() -> Chronicle { Chronicle {} }

// What has become of the fashions since the last call.
pub fn Chronicle.fashion_news(edit self, current: [Fashion]) -> List<Text> {
  var news = List<Text>(), notes = Map<Int, Note>()
  for fashion in current {
    was = @notes.get(fashion.id)?.standing else :unknown
    now = standing(fashion) else was
    if now == :exposed and was != :exposed {
      news.push("The birds have seen through the {fashion.name()}.")
    }

    if now == :respected and was == :exposed {
      news.push("The birds fear the {fashion.name()} again.")
    }

    notes[fashion.id] = Note { name: fashion.name(), standing: now }
  }

  for id, note in @notes {
    if not notes.has(id) { news.push("The {note.name} have gone out of fashion.") }
  }

  @notes = notes
  news
}

fn standing(fashion: Fashion) -> Standing? {
  if fashion.wariness >= respected_from { return :respected }

  // Wings that no bird has tried aren't feared either, but nothing has been found out about them.
  if not fashion.has_tasted_good { return none }
  if fashion.wariness < exposed_below and fashion.tasty > fashion.bitter { return :exposed }
  none
}

// Which clouds have come or gone since the last call.
pub fn Chronicle.cloud_news(edit self, valley: Valley) -> List<Text> {
  var news = List<Text>()
  for cloud in valley.clouds[@clouds_seen..] {
    if cloud.is_viewers { @living_clouds.push(cloud) } else { news.push(arrival(cloud)) }
  }

  @clouds_seen = valley.clouds.size
  for cloud in @living_clouds {
    if not lives_on(cloud, valley) {
      news.push("Your cloud from day {cloud.time.day()} has died out.")
    }
  }

  @living_clouds.retain(cloud => lives_on(cloud, valley))
  news
}

fn lives_on(cloud: Cloud, valley: Valley) -> Bool {
  valley.population.butterflies.any(one => one.cloud == cloud.id)
}

fn arrival(cloud: Cloud) -> Text {
  match cloud.flock.taste {
    :tasty => "The wind has brought {cloud.flock.size} impostors."
    :bitter => "The wind has brought {cloud.flock.size} bitter settlers in a new pattern."
  }
}
