// The page: the easel and the notebook down one side, and the valley beside them.
import widgets/toasts
import widgets/tooltips
import ./page/bird_card { BirdCard }
import ./page/easel { Easel }
import ./page/guide { GuideButton }
import ./page/hand
import ./page/notebook { Notebook }
import ./page/stage { Stage }
import ./page/time_bar { TimeBar }
import ./page/toolbar { Toolbar }

view Page() {
  <main class="dark">
    <aside>
      <header>
        <h1>"Borrowed Warning Colors"</h1>
        <GuideButton/>
        <p class="muted">
          "Birds shun wings that once tasted bitter. Paint a bluff, release it, and see how long it lasts."
        </p>
      </header>
      <Easel/>
      <label>
        <input
          type="checkbox"
          role="switch"
          checked={hand.shows_impostors}
          on.change={hand.show_impostors(checked)}
        />
        "Unmask the tasty ones"
      </label>
      <Notebook/>
    </aside>
    <div class="field">
      <Stage>
        <TimeBar/>
        if hand.watched_bird is some(index) { <BirdCard index={index}/> }
      </Stage>
      <Toolbar/>
    </div>
    <toasts.ToastList/>
    <tooltips.Tooltips/>
  </main>
}
