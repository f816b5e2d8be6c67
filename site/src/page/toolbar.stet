// The tools, and a line that says what the chosen one would do.
import icons { Icon }
import ../rules/mind { percent }
import ./easel
import ./game
import ./hand { Tool }

pub view Toolbar() {
  // How risky the viewer's pattern looks to the bird that nests nearest the pointer.
  live wariness = hand.pointer.map(at => percent(game.valley.local_risk(easel.pattern, at)))

  <footer class="toolbar">
    <div class="segmented" role="group" aria-label="Tools">
      <ToolButton tool={:tasty}><Icon name={icons.candy}/></ToolButton>
      <ToolButton tool={:bitter}><Icon name={icons.skull}/></ToolButton>
      <ToolButton tool={:borrow}><Icon name={icons.pipette}/></ToolButton>
      <ToolButton tool={:watch}><Icon name={icons.binoculars}/></ToolButton>
    </div>
    <p class="hint">
      if (hand.tool is :tasty | :bitter or hand.shows_fear) and @wariness is some(wariness) {
        "The bird that nests here is " <strong>"{wariness}% wary"</strong> " of your pattern."
      } else {
        {hand.tool.hint}
      }
    </p>
  </footer>
}

view ToolButton(tool: Tool, children: view()) {
  <button aria-pressed={hand.tool == tool} on.click={hand.pick_up(tool)}>
    children() {tool.label}
  </button>
}
