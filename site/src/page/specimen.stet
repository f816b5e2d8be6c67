// A butterfly in SVG, with the same panes that the shader draws.
import browser
import colors
import ../picture/wing_shape { Part, Wing, band_end, forewing, hindwing, root_end, tip_end }
import ../rules/wings { Pane, Pigment, Wings }

data Outline { key pane: Pane, label: Text, path: Text }

const outlines = outlines_of(forewing, "Forewing") + outlines_of(hindwing, "Hindwing")
const rims = sector(forewing, 0, 1, 0, 1) + sector(hindwing, 0, 1, 0, 1)

fn outlines_of(wing: Wing, name: Str) -> List<Outline> {
  Part.all.map(part => Outline {
    pane: Int(wing.first_pane) + Int(part),
    label: "{name} {part.label}",
    path: path_of(wing, part),
  })
}

fn path_of(wing: Wing, part: Part) -> Text {
  match part {
    :root => sector(wing, 0, 1, 0, root_end)
    :front_band => sector(wing, 0, 0.5, root_end, band_end)
    :back_band => sector(wing, 0.5, 1, root_end, band_end)
    :front_tip => sector(wing, 0, 0.5, band_end, tip_end)
    :back_tip => sector(wing, 0.5, 1, band_end, tip_end)
    :eyespot => {
      (center, radius) = (wing.eyespot() * 100, wing_shape.eyespot_radius * 100)
      "M{center.x - radius} {center.y}a1 1 0 0 0 {radius * 2} 0a1 1 0 0 0 {radius * -2} 0Z"
    }
  }
}

// A path that runs along the outer arc from front to back, and returns along the inner one.
fn sector(wing: Wing, front: F32, back: F32, inner: F32, outer: F32) -> Text {
  steps = List.filled_by(25, k => front + (back - front) * F32(k) / 24)
  corners = steps.map(along => wing.point(along, outer))
    + steps.reversed().map(along => wing.point(along, inner))
  "M" + corners.map(at => "{(at.x * 100).to_fixed(2)} {(at.y * 100).to_fixed(2)}").join("L") + "Z"
}

pub fn css_color(pigment: Pigment) -> colors.Color { hex_color(pigment.hex) }

pub fn hex_color(hex: u32) -> colors.Color {
  colors.rgb(u8.wrap(hex >> 16), u8.wrap(hex >> 8), u8.wrap(hex))
}

// A small picture of a pattern.
pub view Specimen(wings: Wings) {
  <Mount class="specimen" aria-hidden="true">
    view side(_) {
      for outline in outlines {
        <path d={outline.path} fill="{css_color(wings.panes[outline.pane])}"/>
      }
    }
  </Mount>
}

// A large one, whose panes can be clicked or dragged over. The keyboard visits only the right side.
pub view PaintableSpecimen(wings: Wings, on.paint: Pane) {
  var is_dragging = false

  <Mount
    class="paintable"
    role="group"
    aria-label="Your wings"
    on.pointerup={@is_dragging = false}
    on.pointerleave={@is_dragging = false}
  >
    view side(is_right) {
      for outline in outlines {
        <path
          d={outline.path}
          fill="{css_color(wings.panes[outline.pane])}"
          role={if is_right { "button" }}
          tabindex={if is_right { 0 }}
          aria-label={if is_right { outline.label }}
          on.pointerdown={
            if event.button != 0 { return }
            if event.touch or event.pen { let_go_of(event) }
            @is_dragging = true
            on.paint(outline.pane)
          }
          on.pointerenter={if @is_dragging { on.paint(outline.pane) }}
          on.keydown.enter={on.paint(outline.pane)}
          on.keydown.space.prevent={on.paint(outline.pane)}
        />
      }
    }
  </Mount>
}

// A browser ties a finger to the pane that it first touched, and no other would hear it enter.
fn let_go_of(event: PointerEvent) {
  pane = browser.event_of(event.handle)?.target?.as<Element>() else return
  pane.release_pointer_capture(event.id)
}

// The rims and the body, around the panes that `side` draws.
view Mount(side: view(Bool), ...svg) {
  <svg viewBox="-96 -86 192 160" ...>
    <g><path class="rim" d={rims}/> side(true)</g>
    <g transform="scale(-1 1)"><path class="rim" d={rims}/> side(false)</g>
    <path class="feelers" d="M-18 -70Q-4 -56 -2 -30M18 -70Q4 -56 2 -30"/>
    <ellipse class="rim" cy="13" rx="6" ry="38"/>
    <circle class="rim" cy="-27" r="6"/>
  </svg>
}
