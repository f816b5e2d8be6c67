// For tests that need a valley together with its survey.
import shading { Vec2, vec2 }
import ../life/valley { Valley }
import ../rules/mind { Taste }
import ../rules/wings { Wings }
import ./stories { Story }
import ./survey { Survey }

const middle = vec2(100, 75)

// A valley and its survey, driven as the page drives them, with all the news so far.
pub data Visit { valley: Valley, survey: Survey, news: List<Text> = [] }

pub fn Visit.new(seed: u32) -> Visit { Visit.to(Valley(seed)) }

pub fn Visit.to(take valley: Valley) -> Visit { Visit { survey: Survey(valley), valley } }

pub fn Visit.play(edit self, ticks: Int) {
  for _ in 0..ticks {
    @valley.step()
    @news += @survey.follow(@valley)
  }
}

pub fn Visit.play_until(edit self, tick: Int) { @play(tick - @valley.time.tick) }

// Returns the new cloud's id.
pub fn Visit.release(edit self, taste: Taste, wings: Wings, at: Vec2 = middle) -> ignorable Int {
  @release_unnoticed(taste, wings, at)
  @survey.notice_release(@valley)
  @valley.latest_cloud_id()
}

// The survey finds this cloud only as time passes, which is how it finds the wind's.
pub fn Visit.release_unnoticed(edit self, taste: Taste, wings: Wings, at: Vec2 = middle) {
  expect @valley.release(taste, wings, at)
}

pub fn Visit.take_back(edit self, cloud: Int) {
  expect @valley.take_back(cloud)
  @survey.notice_take_back(@valley)
  stray = @valley.cloud(cloud) else panic("there's no such cloud")
  @news.push("You took back your cloud from day {stray.time.day()}.")
}

// The valley refuses. The survey is told all the same, which mustn't upset it.
pub fn Visit.fail_to_take_back(edit self, cloud: Int) {
  expect not @valley.take_back(cloud)
  @survey.notice_take_back(@valley)
}

pub fn Visit.stories(self) -> read List<Story> { @survey.stories.all }

// The fashions' names, in the notebook's order.
pub fn Visit.names(self) -> List<Text> { @survey.fashions.current.map(fashion => fashion.name()) }

// Their names and counts.
pub fn Visit.entries(self) -> List<Text> {
  @survey.fashions.current.map(
    fashion => "{fashion.name()}, {fashion.bitter} bitter, {fashion.tasty} tasty"
  )
}

// The names that the news has called gone.
pub fn Visit.mourned(self) -> List<Text> {
  @news.filter_map(line => line.strip_prefix("The ")?.strip_suffix(" have gone out of fashion."))
}

// The cells in which the fashion with this id is commoner than any other, and dense enough to dye
// the ground.
pub fn Visit.ground_of(self, id: Int) -> Set<Int> {
  var ground = Set<Int>()
  slot = @survey.fashions.current.first_where(fashion => fashion.id == id)?.slot else return ground
  for index, cell in @survey.patchwork.cells {
    if cell.crowds[slot] > 0.6 and cell.crowds.max() == cell.crowds[slot] { ground.add(index) }
  }

  ground
}

// A slot's layer of the map, which is there even where a denser fashion holds the ground.
pub fn Visit.density(self, slot: Int) -> List<F32> {
  @survey.patchwork.cells.map(cell => cell.crowds[slot])
}
