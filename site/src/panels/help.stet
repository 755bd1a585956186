// How to use the page, and how it works things out.
import icons { Icon }
import widgets/dialog
import widgets/shortcuts
import ../commands

pub view HelpButton() {
  var is_open = false

  <button class="ghost icon" aria-label="Help" data-tip="Help" on.click={@is_open = true}>
    <Icon name={icons.circle_question_mark}/>
  </button>
  if @is_open {
    <dialog.Dialog aria-label="How it works" on.close={@is_open = false}>
      <div class="stack">
        <header>
          <h2>"How it works"</h2>
          <button on.click={@is_open = false}>"Close"</button>
        </header>
        <p>
          <b>"Paint. "</b>
          "Choose a mix and a rainy season, and drag across open land. Farms, villages and grazing land are reserved, and every species in a mix has to suit the altitude."
        </p>
        <p>
          <b>"Mark the villagers' land. "</b>
          "Farm and Grazing set open land aside for all seasons, and clear anything that's planted there. A marked cell has a small flag, and can't be planted. Unmark returns it to open land, while Erase and Clear the map leave it marked. All three tools pass over old forest, and the landscape's own farms, grazing land and villages."
        </p>
        <p>
          <b>"Let it grow. "</b>
          "A cell is open ground until its season, which is a year from 0 to 4. An animal uses a cell once the trees' average height is enough for it, and crosses only so much open ground at a time. Farms and villages aren't barriers: all open ground is alike."
        </p>
        <p>
          <b>"Share it out. "</b>
          "Each season has its own supply, and nothing carries over. Move gives planted cells the chosen season. Spreading gives every cell the earliest season that has seedlings for it, starting with those that are slowest to serve the chosen animal."
        </p>
        <p>
          <b>"Make it safe. "</b>
          "A red outline marks a planted cell that's the only way across. These are ranked by how many pairs of patches would be parted if the cell failed. A dashed outline marks a cell of old forest whose loss would part two patches."
        </p>
        <p class="muted">
          "The landscape, and the figures for its trees and animals, are made up."
        </p>
        <h3>"Keys"</h3>
        <p>
          "On the map, the arrows move from cell to cell, and Enter or Space uses the chosen mix or tool."
        </p>
        <shortcuts.Sheet commands={commands.all}/>
      </div>
    </dialog.Dialog>
  }
}
