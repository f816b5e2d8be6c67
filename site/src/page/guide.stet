// A few words on how the valley works, and how to read the picture.
import icons { Icon }
import widgets/dialog

pub view GuideButton() {
  var is_open = false

  <button
    class="ghost icon small"
    aria-label="Field guide"
    data-tip="Field guide"
    on.click={@is_open = true}
  >
    <Icon name={icons.book_open}/>
  </button>
  if @is_open {
    <dialog.Dialog class="guide" aria-label="A field guide" on.close={@is_open = false}>
      <Guide/>
      <button class="primary" on.click={@is_open = false}>"Back to the valley"</button>
    </dialog.Dialog>
  }
}

view Guide() {
  // With the focus on its button, the guide would open scrolled to the end.
  <h2 tabindex="-1" autofocus>"A field guide"</h2>
  <p>
    "No bird can see a taste. Each remembers its own last twelve meals, and fears wings that look like the bitter ones. Tasty butterflies breed faster, so a good bluff spreads until the birds have had too many good meals from it."
  </p>
  <h3>"What you're seeing"</h3>
  <ul>
    <li><strong>"A patch of color"</strong> " is ground that one fashion holds."</li>
    <li><strong>"Stripes"</strong> " show where impostors are wearing it thin."</li>
    <li>
      <strong class="bitter">"A green ripple"</strong> " and a green face mean a bitter bite."
    </li>
    <li><strong class="tasty">"A pink ripple"</strong> " means a tasty one."</li>
    <li><strong>"White rings"</strong> " mark your cloud and its descendants."</li>
    <li><strong class="tasty">"Pink rings"</strong> " mark the tasty ones, if you unmask them."</li>
  </ul>
  <h3>"The map of fear"</h3>
  <p>
    "Switch on “Show where your pattern is feared”, and each place shows how much the bird that nests nearest fears the wings on your easel. Darker ground is safer for a bluff. Each nest has its figure, or you can point or slide a finger anywhere. The lines are the fashions' frontiers."
  </p>
  <h3>"Your clouds' stories"</h3>
  <p>
    "Choose a cloud in the notebook to read how it and its descendants have fared: their births and deaths, their peak, how long they've lasted, and the wings that most of them now wear. Tap those to put them on your easel. Your longest-lasting tasty cloud holds the record."
  </p>
  <p>
    "If you let a cloud go by mistake, press “Take back” in its story, and it leaves the valley, the list and the census. The button is there while the cloud lives, until its story reads 1.0 days, and a pause uses none of that up. Birds still remember any that they bit."
  </p>
  <p>"A reload starts a new valley, with no stories. Only your easel is kept."</p>
  <h3>"Things to try"</h3>
  <ul>
    <li>"Paint until the map darkens, release there, and try to beat your record."</li>
    <li>"Borrow a feared pattern, and release it on its own patch. Then try it next door."</li>
    <li>"Repaint it a pane at a time. How poor can a copy be and still work?"</li>
    <li>"Flood a fashion with impostors, and watch its neighbors take its ground."</li>
    <li>"Start a fashion of your own with bitter butterflies, and then cheat on it."</li>
  </ul>
}
