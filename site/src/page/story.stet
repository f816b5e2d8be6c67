// A cloud's story: its books, its numbers, its start, and what has become of its wings.
import ../rules/mind { percent }
import ../rules/wings { Wings, difference }
import ../survey/stories { Story }
import ./chart { area_under }
import ./easel
import ./game
import ./hand
import ./specimen { Specimen }

pub view CloudStory(story: Story) {
  (books, painting) = (story.books, story.cloud.flock.wings)
  is_alive = story.alive() > 0
  differing = difference(painting, story.commonest)

  <section class="story" aria-label="Its story">
    <p class="books">
      <Term count={books.released} label="released"/> " + "
      <Term count={books.born} label="born"/> " − "
      <Term count={books.killed} label="killed by birds"/> " − "
      <Term count={books.died_old} label="died of age"/> " = "
      <Term count={story.alive()} label="alive"/>
    </p>
    <div class="life">
      <svg
        class="history"
        viewBox="0 0 300 70"
        role="img"
        aria-label="Its numbers over its whole life"
      >
        <path
          class={story.cloud.flock.taste.name}
          d={area_under(story.curve.points + [story.alive()], story.peak)}
        />
      </svg>
      if game.valley.can_take_back(story.cloud.id) {
        <button class="small" on.click={hand.take_back(story.cloud)}>"Take back"</button>
      }
    </div>
    <p class="facts">
      if is_alive { "It has lasted " } else { "It lasted " }
      <strong>{story.days()}</strong> ", with a peak of " <strong>"{story.peak}"</strong>
      ". Its pattern was " <strong>"{percent(story.cloud.risk)}% feared"</strong>
      " where and when it was released."
    </p>
    <div class="likeness">
      <Sample wings={painting} label="Painted"/>
      <p>
        match differing {
          0 => "No panes differ"
          1 => "1 pane differs"
          else => "{differing} panes differ"
        }
      </p>
      <Sample
        wings={story.commonest}
        label={if is_alive { "Commonest now" } else { "Commonest at last" }}
      />
    </div>
  </section>
}

view Term(count: Int, label: Str) {
  <span><strong>"{count}"</strong> " " <small>{label}</small></span>
}

view Sample(wings: Wings, label: Str) {
  <button class="plain" data-tip="Put these wings on the easel" on.click={easel.set_pattern(wings)}>
    <Specimen wings={wings}/>
    <small>{label}</small>
  </button>
}
