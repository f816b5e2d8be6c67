// The tools, and a line that says what the chosen one would do.
import icons { Icon }
import ../rules/mind { starving }
import ./easel
import ./game
import ./hand { Tool }

pub view Toolbar() {
  // How risky the viewer's pattern looks to the bird that nests nearest the pointer.
  live wariness = hand.pointer.map(at => game.valley.local_risk(easel.pattern, at) * 100 / starving)

  <footer class="toolbar">
    <div class="segmented" role="group" aria-label="Tools">
      <ToolButton tool={:tasty}><Icon name={icons.candy}/></ToolButton>
      <ToolButton tool={:bitter}><Icon name={icons.skull}/></ToolButton>
      <ToolButton tool={:borrow}><Icon name={icons.pipette}/></ToolButton>
      <ToolButton tool={:watch}><Icon name={icons.binoculars}/></ToolButton>
    </div>
    <p class="hint">
      if hand.tool is :tasty | :bitter and @wariness is some(percent) {
        "The bird that nests here is " <strong>"{percent}% wary"</strong> " of your pattern."
      } else {
        {hand.tool.hint}
      }
    </p>
  </footer>
}

view ToolButton(tool: Tool, children: view()) {
  <button aria-pressed={hand.tool == tool} on.click={hand.pick_up(tool)}>
    children() {tool.label}
  </button>
}
