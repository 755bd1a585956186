// A button that plants the next link for the chosen animal.
import icons { Icon }
import widgets/toasts
import ../rules/advisor { Advice, NoAdvice }
import ../rules/grid
import ../state/outlook
import ../state/planner

pub view SuggestButton() {
  <button
    class="primary"
    data-tip="Plants the fewest cells that join two groups of patches, or a cheaper link if seedlings are short"
    on.click={suggest()}
  >
    <Icon name={icons.sparkles}/>
    "Suggest a link"
  </button>
}

fn suggest() {
  advice = advisor.next_link(planner.current, outlook.animal) catch reason {
    toasts.show(explain(reason), kind: if reason == :all_linked { :success } else { :warning })
    return
  }

  if not planner.change(advice.plan) { return }
  outlook.show_year(max(outlook.year, advice.year))
  toasts.show(describe(advice))
}

fn describe(advice: Advice) -> Text {
  var text = "Planted {advice.cells.map(grid.name_of).join(", ")}."
  if advice.aim == :cheapest { text.add(" A cheaper link was chosen to fit the supply.") }
  "{text} The link opens for the {outlook.animal.name} in year {advice.year}."
}

fn explain(reason: NoAdvice) -> Text {
  match reason {
    :all_linked => "By the last year, this animal can reach every patch."
    :no_way => "None of your mixes can link any more patches for this animal."
    :too_few_seedlings(least_supply) => "There aren't enough seedlings left for the link that was found. A supply of {least_supply.with_commas()} would do."
  }
}
