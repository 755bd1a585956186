// The animals to plan for, each with how well it's served in the year that's shown.
import ../rules/animals { Animal }
import ../rules/links
import ../state/outlook
import ../state/planner
import ../wording

pub view AnimalPicker() {
  <section class="panel" aria-labelledby="animals-title">
    <header>
      <h2 id="animals-title">"Who can cross?"</h2>
      <small>"Most patches linked"</small>
    </header>
    <div class="animals">
      for animal in Animal.all { <AnimalChoice animal={animal}/> }
    </div>
  </section>
}

view AnimalChoice(animal: Animal) {
  live groups = links.groups(animal.woods(planner.settled, outlook.year), outlook.patches)
  live most_linked = links.most_linked(@groups)

  <button
    class="plain choice"
    aria-label={animal.label}
    aria-describedby="needs-{animal.name} score-{animal.name}"
    aria-pressed={outlook.animal == animal}
    on.click={outlook.choose_animal(animal)}
  >
    <img src="/animals/{animal.name}.svg" alt="" width="40" height="40"/>
    <span>
      <strong>{animal.full_name}</strong>
      <small id="needs-{animal.name}">
        "{wording.gap(animal)} · {animal.least_canopy} m trees"
      </small>
    </span>
    <span
      id="score-{animal.name}"
      class="score"
      class.success={@most_linked == outlook.patches.size}
    >
      <b>{@most_linked}</b>
      "/{outlook.patches.size}"
    </span>
  </button>
}
