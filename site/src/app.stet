// The page.
import widgets/tooltips
import ./page/stage { Stage }
import ./page/time_bar { TimeBar }

view Page() {
  <main class="dark">
    <Stage><TimeBar/></Stage>
    <tooltips.Tooltips/>
  </main>
}
