// A button that plants the next link for the chosen animal.
import icons { Icon }
import ../rules/advisor { Advice, NoAdvice }
import ../rules/catalog { MixId }
import ../rules/grid
import ../rules/plan { Plan, Planting }
import ../state/brush
import ../state/messages
import ../state/outlook
import ../state/planner
import ../wording

pub view SuggestButton() {
  <button
    class="primary"
    data-tip="In the chosen season, plants the fewest cells that join two groups of patches, or a cheaper link if seedlings are short"
    on.click={suggest()}
  >
    <Icon name={icons.sparkles}/>
    "Suggest a link"
  </button>
}

fn suggest() {
  advice = advisor.next_link(planner.current, outlook.animal, brush.season) catch reason {
    messages.show(explain(reason), kind: if reason == :all_linked { :success } else { :warning })
    return
  }

  replaced = replacements(planner.current, advice)
  if not planner.change(advice.plan) { return }
  outlook.show_year(max(outlook.year, advice.year))
  messages.show(
    describe(advice, replaced),
    about: if replaced.is_empty() { :news } else { :replaced_cells },
  )
}

fn describe(advice: Advice, replaced: [Text]) -> Text {
  var text = "Planted {advice.cells.map(grid.name_of).join(", ")} in season {brush.season}."
  if advice.aim == :cheapest { text.add(" A cheaper link was chosen to fit the supply.") }
  for sentence in replaced { text.add(" {sentence}") }
  "{text} The link opens for the {outlook.animal.name} in year {advice.year}."
}

// A sentence for each pair of a former planting and a new mix.
fn replacements(before: Plan, advice: Advice) -> List<Text> {
  var cells = Map<(Planting, MixId), List<Text>>()
  for cell in advice.cells {
    if before.plantings[cell] is some(from) and advice.plan.plantings[cell] is some(to) {
      cells.get_or_insert((from, to.mix), []).push(grid.name_of(cell))
    }
  }

  mixes = before.catalog.mixes
  cells.map(((from, to), names) => {
    "Replaced {mixes[from.mix].name} of season {from.season} with {mixes[to].name} at {wording.listed(names)}."
  })
}

fn explain(reason: NoAdvice) -> Text {
  match reason {
    :all_linked => "By the last year, this animal can reach every patch."
    :no_way => "None of your mixes, planted in season {brush.season}, can link any more patches for this animal."
    :too_few_seedlings(least_supply) => "There aren't enough seedlings left for the link that was found. A supply of {least_supply.with_commas()} in season {brush.season} would do."
  }
}
