// What makes the map of fear readable without a pointer: its legend, and a figure at each nest.
import shading { Camera2d }
import ../picture/fear_map
import ../survey/fears { Fear }
import ./specimen { hex_color }

pub view FearKey(all: List<Fear>, camera: Camera2d) {
  // In a very small picture the figures shrink with it, or they'd hide the map.
  size = 620 / camera.size.x

  <div class="nest-fears" aria-hidden="true">
    for index, fear in all key index {
      place = (fear.nest - camera.top_left) / camera.size * 100
      <span style.left="{place.x}%" style.top="{place.y}%" style.font-size="min(11px, {size}cqw)">
        "{fear.percent}%"
      </span>
    }
  </div>
  <figure class="overlay legend">
    <figcaption>"Fear of your pattern"</figcaption>
    <span>"0%"</span>
    <svg aria-hidden="true">
      <linearGradient id="fear-scale">
        for index, hex in fear_map.scale key index {
          <stop offset="{index * 100 / (fear_map.scale.size - 1)}%" stop-color="{hex_color(hex)}"/>
        }
      </linearGradient>
      <rect width="100%" height="100%" fill="url(#fear-scale)"/>
    </svg>
    <span>"100%"</span>
  </figure>
}
