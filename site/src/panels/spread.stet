// A button that reschedules all the planted cells.
import icons { Icon }
import ../rules/spreading
import ../rules/species { last_year }
import ../state/messages
import ../state/outlook
import ../state/planner
import ../wording

pub view SpreadButton() {
  <button
    data-tip="Gives each cell the earliest season that has seedlings for it, starting with the slowest to serve this animal"
    on.click={spread()}
  >
    <Icon name={icons.calendar_range}/>
    "Spread over the seasons"
  </button>
}

fn spread() {
  scheduled = spreading.spread(planner.current, outlook.animal) catch no_room {
    misfits = no_room.cells.with_noun("cell doesn't", "cells don't")
    return messages.show(
      "{misfits} fit any season's supply, so nothing was changed.",
      kind: :warning,
    )
  }

  if scheduled == planner.current {
    return messages.show("No cell needs another season, so nothing was changed.")
  }

  set_back = spreading.animals_set_back(planner.current, scheduled)
  if not planner.change(scheduled) { return }
  outlook.show_seasons(true)
  if set_back.is_empty() {
    return messages.show(
      "The cells are spread over the seasons. No link is lost in year {last_year}."
    )
  }

  names = wording.listed(set_back.map(animal => "the {animal.name}"))
  verb = if set_back.size == 1 { "has" } else { "have each" }
  messages.show(
    "The cells are spread over the seasons. In year {last_year}, {names} {verb} lost a link.",
    kind: :warning,
    about: :lost_link,
  )
}
