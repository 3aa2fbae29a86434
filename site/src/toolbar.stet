// The row of tools above the sheet.
import ./double_press { AddButton }
import ./tools { Tool }
import ./state

pub view Toolbar() {
  <div class="tools" role="group" aria-label="Tools">
    for tool in Tool.all {
      <button
        class="plain {tool.name}-tool"
        aria-pressed={tools.tool == tool}
        on.click={tools.choose(tool)}
      >
        {tool.label}
      </button>
    }
  </div>
}

pub view Hint() {
  <p class="hint" role="status">
    if tools.link_start is some(id) {
      "From {state.diagram.sites[id].name} to where? Click the other end, or an empty spot to cancel."
    } else {
      {tools.tool.hint}
    }
    if tools.is_adding {
      <AddButton on.add={tools.click_emptiest_point()}>"Put it anywhere"</AddButton>
    }
  </p>
  <p class="legend">
    <i>"Station"</i> <span>"Relay"</span> <b>"Weak relay"</b> <s>"Failed"</s> <span class="pale">
      "Cut off"
    </span>
  </p>
}
