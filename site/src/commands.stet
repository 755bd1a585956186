// The page's keyboard shortcuts.
import widgets/shortcuts { Command }
import ./rules/catalog
import ./rules/seasons
import ./rules/species
import ./state/brush { Tool }
import ./state/outlook
import ./state/planner

pub type Action =
  | choose(Tool)
  | next_season
  | toggle_width
  | toggle_playing
  | move_year(Int)
  | undo
  | redo

pub live all: List<Command<Action>> = catalog.all_mixes.map(mix => {
  Command {
    id: Action.choose(:plant(mix)),
    label: planner.settled.catalog.mixes[mix].name,
    keys: "{mix + 1}",
  }
}) + others

const others: List<Command<Action>> = [
  Command { id: :choose(:move), label: "Move to the chosen season", keys: "m" },
  Command { id: :choose(:clear), label: "Erase", keys: "e" },
  Command { id: :choose(:look), label: "Look", keys: "l" },
  Command { id: :choose(:mark(:farm)), label: "Mark a farm", keys: "f" },
  Command { id: :choose(:mark(:grazing)), label: "Mark grazing land", keys: "g" },
  Command { id: :choose(:unmark), label: "Unmark", keys: "u" },
  Command { id: :next_season, label: "Next season", keys: "s" },
  Command { id: :toggle_width, label: "Wide or narrow brush", keys: "w" },
  Command { id: :toggle_playing, label: "Play or pause", keys: "p" },
  Command { id: :move_year(-1), label: "A year earlier", keys: "[" },
  Command { id: :move_year(1), label: "A year later", keys: "]" },
  Command { id: :undo, label: "Undo", keys: "mod+z" },
  Command { id: :redo, label: "Redo", keys: "mod+shift+z" },
]

var listener = shortcuts.Listener()

pub fn press(event: KeyEvent) {
  chosen = @listener.press(event, @all) else return
  match chosen {
    :choose(tool) => brush.choose(tool)
    :next_season => brush.choose_season((brush.season + 1) % seasons.season_count)
    :toggle_width => brush.set_wide(not brush.is_wide)
    :toggle_playing => outlook.toggle_playing()
    :move_year(years) => outlook.show_year((outlook.year + years).clamp(0, species.last_year))
    :undo => planner.step_back()
    :redo => planner.step_forward()
  }
}
