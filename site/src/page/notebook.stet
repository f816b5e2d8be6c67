// The naturalist's notebook: the fashions, the viewer's clouds and the census.
import icons { Icon }
import widgets/tabs
import ../survey/fashions { Fashion }
import ../survey/stories { Stories, Story }
import ./census { Census }
import ./easel
import ./game
import ./hand
import ./specimen { Specimen }
import ./story { CloudStory }

table Chapter | title: Str {
  fashions    | "Fashions"
  clouds      | "Your clouds"
  census      | "Census"
}

// A cloud that has died out is listed while it's among this many of the latest.
const recent_clouds = 12

pub view Notebook() {
  var chapter = Chapter.fashions

  <section class="notebook" aria-label="Notebook">
    <tabs.Tabs
      id="notebook"
      aria-label="Chapters"
      items={Chapter.all}
      selected={@chapter}
      on.select={@chapter = value}
    >
      view label(tab) { {tab.title} }
    </tabs.Tabs>
    <tabs.Panel id="notebook">
      match @chapter {
        :fashions => <FashionList/>
        :clouds => <CloudList/>
        :census => <Census/>
      }
    </tabs.Panel>
  </section>
}

view FashionList() {
  live current = game.survey.fashions.current
  live largest = @current.map(fashion => fashion.wearers()).max() else 1

  if @current.is_empty() {
    <p class="muted">"Nothing is in fashion. Release some bitter butterflies."</p>
  }
  <ul class="entries">
    for fashion in @current {
      <li><FashionEntry fashion={fashion} largest={@largest}/></li>
    }
  </ul>
}

view FashionEntry(fashion: Fashion, largest: Int) {
  <button
    class="plain entry"
    aria-label="Borrow from the {fashion.name()}"
    data-tip="Borrow this pattern"
    on.click={easel.set_pattern(fashion.wings)}
  >
    <Specimen wings={fashion.wings}/>
    <span class="words">
      <strong>{fashion.name()}</strong>
      <span class="shares">
        <span class="bitter" style.width="{fashion.bitter * 100 / largest}%"></span>
        <span class="tasty" style.width="{fashion.tasty * 100 / largest}%"></span>
      </span>
      <small>
        <span class="bitter">"{fashion.bitter} bitter"</span> ", "
        <span class="tasty">"{fashion.tasty} tasty"</span>
      </small>
    </span>
    <span class="figure"><strong>"{fashion.wariness}%"</strong><small>"feared"</small></span>
  </button>
}

// The latest comes first. The record always stays, and so does a story that's being read.
fn listed_clouds(stories: Stories, marked: Int?) -> List<Story> {
  record = stories.record()
  var listed = List<Story>()
  for index, story in reverse stories.all {
    is_kept = index == record or story.cloud.id == marked
    if is_kept or story.alive() > 0 or listed.size < recent_clouds { listed.push(story) }
  }

  listed
}

view CloudList() {
  live listed = listed_clouds(game.survey.stories, hand.marked_cloud)
  live record = game.survey.stories.record().map(index => game.survey.stories.all[index].cloud.id)

  if @listed.is_empty() {
    <p class="muted">"Tap the valley to release your first cloud."</p>
  }
  <ul class="entries">
    for story in @listed key story.cloud.id {
      <li id="cloud-{story.cloud.id}">
        <CloudEntry story={story} is_record={@record == story.cloud.id}/>
        if hand.marked_cloud == story.cloud.id { <CloudStory story={story}/> }
      </li>
    }
  </ul>
}

view CloudEntry(story: Story, is_record: Bool) {
  cloud = story.cloud

  <button
    class="plain entry"
    aria-expanded={hand.marked_cloud == cloud.id}
    data-tip="Ring them, and read their story"
    on.click={
      hand.toggle_mark(cloud.id)
      await next_draw()
      Window.scroll_into_view("cloud-{cloud.id}")
    }
  >
    <Specimen wings={cloud.flock.wings}/>
    <span class="words">
      <strong class={cloud.flock.taste.name}>"{cloud.flock.size} {cloud.flock.taste.name}"</strong>
      <small>"released on day {cloud.time.day()}"</small>
    </span>
    <span class="lasted">
      <strong>{story.days()}</strong>
      if is_record {
        <small class="record"><Icon name={icons.trophy}/>"Record"</small>
      }
    </span>
    <span class="figure"><strong>"{story.alive()}"</strong><small>"alive"</small></span>
  </button>
}
