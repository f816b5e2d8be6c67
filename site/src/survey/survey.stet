// All that's worked out about the valley for the viewer's sake.
import ../life/clock { ticks_a_second }
import ../life/valley { Valley }
import ./fashions { Fashions }
import ./patchwork { Patchwork }

pub type Survey { pub readonly fashions: Fashions, pub readonly patchwork: Patchwork }

pub fn Survey.new(valley: Valley) -> Survey {
  first_fashions = Fashions(valley)
  Survey { patchwork: Patchwork(valley, first_fashions), fashions: first_fashions }
}

// Call this after each of the valley's ticks.
pub fn Survey.follow(edit self, valley: Valley) {
  if valley.time.tick % ticks_a_second == 0 { @fashions.review(valley) }
  @patchwork.follow(valley, @fashions)
}
