// Where the viewer paints the pattern that they'll release.
import icons { Icon }
import storage
import ../life/founders
import ../rules/wings { Pigment, Wings }
import ./specimen { PaintableSpecimen, css_color }

// The first pattern is a fair copy of a wild one, so that a first release stands a chance. Only the
// hindwing's eyespot, which is the last pane, is wrong.
const first_pattern = founders.tiger.repainted(11, :azure)

// Every tab shares the easel, so Undo mustn't reach back past what another has painted.
live saved = storage.slot("pattern", first_pattern, on.outside_change: @earlier.clear())
pub live pattern = @saved.value

// The patterns that Undo goes back through.
var earlier: List<Wings> = []

var brush = Pigment.azure

pub fn set_pattern(wings: Wings) {
  if wings == @pattern { return }
  @earlier.push(@pattern)
  @saved.set(wings)
}

fn undo() { @saved.set(@earlier.pop() else return) }

pub view Easel() {
  <section class="easel" aria-label="Easel">
    <PaintableSpecimen wings={@pattern} on.paint={set_pattern(@pattern.repainted(value, @brush))}/>
    <div class="pigments" role="group" aria-label="Pigments">
      for pigment in Pigment.all {
        <button
          class="plain"
          aria-label={pigment.label}
          aria-pressed={@brush == pigment}
          on.click={@brush = pigment}
        >
          <svg viewBox="-1 -1 2 2" aria-hidden="true">
            <circle r="1" fill="{css_color(pigment)}"/>
          </svg>
        </button>
      }
    </div>
    <button
      class="plain fill"
      aria-label="Fill every pane"
      data-tip="Fill every pane"
      on.click={set_pattern(Wings.plain(@brush))}
    >
      <Icon name={icons.paint_bucket}/>
    </button>
    <button
      class="plain undo"
      aria-label="Undo"
      data-tip="Undo"
      disabled={@earlier.is_empty()}
      on.click={undo()}
    >
      <Icon name={icons.undo_2}/>
    </button>
  </section>
}
