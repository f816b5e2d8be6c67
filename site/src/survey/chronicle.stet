// Notices the turns in the valley's story, and puts them in words.
import ../life/valley { Cloud, Valley }
import ./fashions { Fashion }
import ./stories { Stories }

// The gap between these percentages keeps a wavering fashion out of the news.
const respected_from = 72
const exposed_below = 48

type Standing = unknown | respected | exposed

data Note { name: Text, standing: Standing }

// `notes` are kept by fashion id, and `mourned` has the ids of the clouds whose end has been told.
pub type Chronicle {
  notes: Map<Int, Note> = Map(),
  clouds_seen: Size = 0,
  mourned: Set<Int> = Set(),
}

pub fn Chronicle.new() -> Chronicle { Chronicle {} }

// What has become of the fashions since the last call.
pub fn Chronicle.fashion_news(edit self, current: [Fashion]) -> List<Text> {
  var news = List<Text>(), notes = Map<Int, Note>()
  for fashion in current {
    was = @notes.get(fashion.id)?.standing else :unknown
    now = standing(fashion) else was
    if now == :exposed and was != :exposed {
      news.push("The birds have seen through the {fashion.name()}.")
    }

    if now == :respected and was == :exposed {
      news.push("The birds fear the {fashion.name()} again.")
    }

    notes[fashion.id] = Note { name: fashion.name(), standing: now }
  }

  for name in @departed(current) { news.push("The {name} have gone out of fashion.") }
  @notes = notes
  news
}

// The names of the fashions that have ended since the last news. So many can come and go in a pause
// that one's name is in use again.
fn Chronicle.departed(self, current: [Fashion]) -> List<Text> {
  // None is a name that's listed, and no other is left out.
  claim every fashion in current { not result.has(fashion.name()) }
  claim every id, note in @notes {
    result.has(note.name)
      or any fashion in current { fashion.id == id or fashion.name() == note.name }
  }

  var names = List<Text>()
  for id, note in @notes {
    if current.all(fashion => fashion.id != id and fashion.name() != note.name) {
      names.push(note.name)
    }
  }

  names
}

fn standing(fashion: Fashion) -> Standing? {
  if fashion.wariness >= respected_from { return :respected }

  // Wings that no bird has tried aren't feared either, but nothing has been found out about them.
  if not fashion.has_tasted_good { return none }
  if fashion.wariness < exposed_below and fashion.tasty > fashion.bitter { return :exposed }
  none
}

// Which clouds have come or gone since the last call.
pub fn Chronicle.cloud_news(edit self, valley: Valley, stories: Stories) -> List<Text> {
  var news = List<Text>()
  for cloud in valley.clouds[@clouds_seen..] {
    if cloud.origin == :wind { news.push(arrival(cloud)) }
  }

  @clouds_seen = valley.clouds.size
  for story in stories.all {
    if story.alive() > 0 or @mourned.has(story.cloud.id) { continue }
    @mourned.add(story.cloud.id)
    news.push("Your cloud from day {story.cloud.time.day()} has died out, after {story.days()}.")
  }

  news
}

fn arrival(cloud: Cloud) -> Text {
  match cloud.flock.taste {
    :tasty => "The wind has brought {cloud.flock.size} impostors."
    :bitter => "The wind has brought {cloud.flock.size} bitter settlers in a new pattern."
  }
}
