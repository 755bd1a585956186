// The page's title, and what can be done to the plan as a whole.
import icons { Icon }
import ../state/planner
import ./help { HelpButton }
import ./plan_actions { PlanActions }

pub view TopBar() {
  <header>
    <hgroup>
      <h1>"Forest Corridor Planner"</h1>
      <p>"Paint new woodland between Ethiopia's forest remnants, and see who can cross it."</p>
    </hgroup>
    <button
      class="ghost icon"
      aria-label="Undo"
      data-tip="Undo"
      disabled={not planner.can_undo}
      on.click={planner.step_back()}
    >
      <Icon name={icons.undo_2}/>
    </button>
    <button
      class="ghost icon"
      aria-label="Redo"
      data-tip="Redo"
      disabled={not planner.can_redo}
      on.click={planner.step_forward()}
    >
      <Icon name={icons.redo_2}/>
    </button>
    <PlanActions/>
    <HelpButton/>
  </header>
}
