// The tools, and the line that says what to do next.
import icons { Icon }
import ./gesture { Tool }
import ./looks
import ./pointer
import ./showing
import ./studio
import ./visit

live hint = match pointer.tool {
  _ if visit.is_on => ""
  :egg => "Press at the base of your figure. Everything grows from there."
  :eraser => "Rub over a stroke to take it out."
  :knife if not showing.drawing.has_loop() =>
    "Draw a closed loop in one stroke, and you can choose where it opens."
  :knife if showing.drawing.egg is none =>
    "Press on a loop to choose where it opens. The egg will show its bead."
  :knife => "A loop opens at its bead. Press on the loop to move it."
  :pen if showing.drawing.strokes.is_empty() => "Draw a stem, and then branches that touch it."
  :pen if showing.drawing.egg is none => "Add branches and loops. Then place the egg."
  :pen => ""
}

pub view Toolbar() {
  <div class="toolbar">
    <div class="segmented" role="group" aria-label="Tools">
      <ToolButton tool={:pen} label="Pen" shortcut="P"><Icon name={icons.pen_tool}/></ToolButton>
      <ToolButton tool={:egg} label="Egg" shortcut="G"><Icon name={icons.egg}/></ToolButton>
      <ToolButton tool={:eraser} label="Eraser" shortcut="E">
        <Icon name={icons.eraser}/>
      </ToolButton>
      <ToolButton tool={:knife} label="Knife" shortcut="K"><Icon name={icons.slice}/></ToolButton>
    </div>
    <div class="segmented" role="group" aria-label="History">
      <button
        aria-label="Undo"
        data-tip="Undo"
        disabled={not studio.can_undo}
        on.click={studio.undo()}
      >
        <Icon name={icons.undo_2}/>
      </button>
      <button
        aria-label="Redo"
        data-tip="Redo"
        disabled={not studio.can_redo}
        on.click={studio.redo()}
      >
        <Icon name={icons.redo_2}/>
      </button>
    </div>
  </div>
}

view ToolButton(tool: Tool, label: Str, shortcut: Str, children: view()) {
  <button
    class="tool-button"
    aria-label={label}
    data-tip={label}
    data-tip-keys={shortcut}
    aria-pressed={pointer.tool == tool and not visit.is_on}
    disabled={visit.is_on}
    on.click={studio.pick_tool(tool)}
  >
    children()
    <span>{label}</span>
  </button>
}

pub view Hint() {
  <p
    class="hint"
    style.color={looks.palette.ink.for_style()}
    class.alone={showing.is_blank and not pointer.is_down}
    role="status"
  >
    {@hint}
  </p>
}
