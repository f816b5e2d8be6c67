// Where the viewer paints the pattern that they'll release.
import icons { Icon }
import ../life/founders
import ../rules/wings { Pigment, Wings }
import ./specimen { PaintableSpecimen, css_color }

// The first pattern is a fair copy of a wild one, so that a first release stands a chance.
pub var pattern = founders.tiger.repainted(11, :azure)

var brush = Pigment.azure

pub fn borrow(wings: Wings) { @pattern = wings }

pub view Easel() {
  <section class="easel" aria-label="Easel">
    <PaintableSpecimen wings={@pattern} on.paint={@pattern = @pattern.repainted(value, @brush)}/>
    <div class="pigments" role="group" aria-label="Pigments">
      for pigment in Pigment.all {
        <button
          class="plain"
          aria-label={pigment.label}
          aria-pressed={@brush == pigment}
          on.click={@brush = pigment}
        >
          <svg viewBox="-1 -1 2 2" aria-hidden="true">
            <circle r="1" fill="{css_color(pigment)}"/>
          </svg>
        </button>
      }
    </div>
    <button
      class="plain fill"
      aria-label="Fill every pane"
      data-tip="Fill every pane"
      on.click={@pattern = Wings.plain(@brush)}
    >
      <Icon name={icons.paint_bucket}/>
    </button>
  </section>
}
