// The page.
import widgets/tooltips
import ./page/easel { Easel }
import ./page/stage { Stage }
import ./page/time_bar { TimeBar }

view Page() {
  <main class="dark">
    <aside>
      <header>
        <h1>"Borrowed Warning Colors"</h1>
        <p class="muted">
          "Birds shun wings that once tasted bitter. Paint a bluff, release it, and see how long it lasts."
        </p>
      </header>
      <Easel/>
    </aside>
    <Stage><TimeBar/></Stage>
    <tooltips.Tooltips/>
  </main>
}
