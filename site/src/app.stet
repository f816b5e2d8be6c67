// The page: the easel and the notebook down one side, and the valley beside them.
import widgets/toasts
import widgets/tooltips
import ./page/bird_card { BirdCard }
import ./page/easel { Easel }
import ./page/guide { GuideButton }
import ./page/hand
import ./page/notebook { Notebook }
import ./page/stage { Stage }
import ./page/time_bar { TimeBar }
import ./page/toolbar { Toolbar }

view Page() {
  <main class="dark">
    <aside>
      <header>
        <h1>"Borrowed Warning Colors"</h1>
        <GuideButton/>
        <p class="muted">
          "Birds shun wings that once tasted bitter. Paint a bluff, release it, and see how long it lasts."
        </p>
      </header>
      <Easel/>
      <div class="switches">
        <Switch
          label="Show where your pattern is feared"
          is_on={hand.shows_fear}
          on.flip={hand.show_fear(value)}
        />
        <Switch
          label="Unmask the tasty ones"
          is_on={hand.shows_impostors}
          on.flip={hand.show_impostors(value)}
        />
      </div>
      <Notebook/>
    </aside>
    <div class="field">
      <Stage>
        <TimeBar/>
        if hand.watched_bird is some(index) { <BirdCard index={index}/> }
      </Stage>
      <Toolbar/>
    </div>
    <toasts.ToastList/>
    <tooltips.Tooltips/>
  </main>
}

view Switch(label: Str, is_on: Bool, on.flip: Bool) {
  <label>
    <input type="checkbox" role="switch" checked={is_on} on.change={on.flip(checked)}/>
    {label}
  </label>
}
