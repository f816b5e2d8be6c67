// A few words on how the valley works, and how to read the picture.
import icons { Icon }
import widgets/dialog

pub view GuideButton() {
  var is_open = false

  <button
    class="ghost icon small"
    aria-label="Field guide"
    data-tip="Field guide"
    on.click={@is_open = true}
  >
    <Icon name={icons.book_open}/>
  </button>
  if @is_open {
    <dialog.Dialog class="guide" aria-label="A field guide" on.close={@is_open = false}>
      <Guide/>
      <button class="primary" on.click={@is_open = false}>"Back to the valley"</button>
    </dialog.Dialog>
  }
}

view Guide() {
  <h2>"A field guide"</h2>
  <p>
    "No bird can see a taste. Each remembers its own last twelve meals, and fears wings that look like the bitter ones. Tasty butterflies breed faster, so a good bluff spreads until the birds have had too many good meals from it."
  </p>
  <h3>"What you're seeing"</h3>
  <ul>
    <li><strong>"A patch of color"</strong> " is ground that one fashion holds."</li>
    <li><strong>"Stripes"</strong> " show where impostors are wearing it thin."</li>
    <li><strong class="bitter">"A green ring"</strong> " and a green face mean a bitter bite."</li>
    <li><strong class="tasty">"A pink ring"</strong> " means a tasty one."</li>
    <li><strong>"White rings"</strong> " mark your cloud and its descendants."</li>
  </ul>
  <h3>"Things to try"</h3>
  <ul>
    <li>"Borrow a feared pattern, and release it on its own patch. Then try it next door."</li>
    <li>"Repaint it a pane at a time. How poor can a copy be and still work?"</li>
    <li>"Flood a fashion with impostors, and watch its neighbors take its ground."</li>
    <li>"Start a fashion of your own with bitter butterflies, and then cheat on it."</li>
  </ul>
}
