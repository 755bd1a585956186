// Starting over, and moving a plan in and out of a file.
import icons { Icon }
import json
import uploads
import widgets/menus
import ../files
import ../rules/example { example_plan }
import ../rules/generator
import ../rules/landscape { Landscape, last_seed }
import ../rules/plan { Plan }
import ../rules/saved
import ../state/messages
import ../state/planner

pub view PlanActions() {
  <menus.Menu class="ghost" aria-label="Start over">
    view label() { <Icon name={icons.map}/>"Start over" }
    <menus.MenuItem on.click={clear_map()}>"Clear the map"</menus.MenuItem>
    <menus.MenuItem on.click={open_new_landscape()}>"New landscape"</menus.MenuItem>
    <menus.MenuItem on.click={open_example()}>"Back to the example"</menus.MenuItem>
    <menus.MenuItem disabled={not planner.has_former} on.click={bring_back_former()}>
      "Bring back the former plan"
    </menus.MenuItem>
  </menus.Menu>
  <uploads.FileButton
    class="ghost"
    aria-label="Open"
    accept=".json"
    multiple={false}
    on.files={for file in value { open_file(file) }}
  >
    <Icon name={icons.folder_open}/>
    <span class="wide-only">"Open"</span>
  </uploads.FileButton>
  <button class="ghost" aria-label="Save a copy" on.click={save_file()}>
    <Icon name={icons.download}/>
    <span class="wide-only">"Save a copy"</span>
  </button>
}

// Any seed but the present one.
fn another_landscape() -> Landscape {
  generator.generate((planner.landscape.seed + Random.below(last_seed - 1)) % last_seed + 1)
}

fn clear_map() {
  has_marks = planner.current.marks.any(mark => mark is not none)
  notice = if has_marks {
    "The map is cleared, but its marks are kept."
  } else {
    "The map is cleared."
  }

  replace_plan(planner.current.cleared(), notice)
}

// What was entered about the species, the mixes and the supplies is kept.
fn open_new_landscape() {
  fresh = Plan(another_landscape(), planner.current.catalog, planner.current.supplies)
  replace_plan(fresh, "This is a new landscape.")
}

fn open_example() {
  replace_plan(example_plan(), "This is the example. The species, mixes and supplies are reset.")
}

fn bring_back_former() {
  if planner.bring_back_former() {
    messages.show("The former plan is back, and the one that it replaced is kept in its place.")
  }
}

fn replace_plan(plan: Plan, notice: Str) {
  if plan == planner.current { return messages.show(notice) }
  if planner.start_over(plan) {
    messages.show("{notice} Undo brings back your plan.", about: :fresh_start)
  }
}

fn save_file() {
  files.download(
    "corridor-plan-{planner.landscape.seed}.json",
    json.encode(saved.of(planner.current)),
  )
}

action open_file(file: File) {
  queue if running

  text = await Files.read_text(file) else ""
  if saved.from_json(text)?.restore() is some(plan) {
    replace_plan(plan, "The file is open.")
  } else {
    messages.show(
      "That file isn't a plan, or it breaks the rules for planting or marking.",
      kind: :error,
    )
  }
}
