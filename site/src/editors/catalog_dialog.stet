// The frame of a form that changes a species or a mix.
import widgets/dialog
import ../rules/catalog { Catalog }
import ../rules/plan { Plan }
import ../state/planner

// What the form's fields come to, or else what's wrong with them.
pub type Draft = ready(Catalog) | problem(Text)

pub view CatalogDialog(title: Str, draft: Draft, children: view(), on.close) {
  live cleared = match draft {
    :ready(catalog) => planner.current.planted_cells().size - revised(catalog).planted_cells().size
    :problem(_) => 0
  }

  fn save() {
    :ready(catalog) = draft else return
    if planner.change(revised(catalog)) { on.close() }
  }

  // Unlike a plain Dialog, this one stays open after a click outside it.
  <dialog.AlertDialog role="dialog" aria-label={title} on.close={on.close()}>
    <form on.submit={save()}>
      <h2>{title}</h2>
      children()
      <div aria-live="polite">
        if draft is :problem(problem) {
          <p class="alert danger">{problem}</p>
        } else if @cleared > 0 {
          <p class="alert warning">
            "Saving clears {@cleared.with_noun("planted cell", "planted cells")} that would be out of range."
          </p>
        }
      </div>
      <footer>
        <button type="button" on.click={on.close()}>"Cancel"</button>
        <button class="primary" disabled={draft is :problem(_)}>"Save"</button>
      </footer>
    </form>
  </dialog.AlertDialog>
}

// Until an entry is edited, it follows what's saved. Otherwise a form that's left open would take
// back what another tab has entered.
pub view FollowSaved<T: Copy + Equal + Owned>(saved: T, edit entry: T) {
  var known = saved

  task follow {
    restart on saved

    if @entry == @known { @entry = saved }
    @known = saved
  }
}

fn revised(catalog: Catalog) -> Plan {
  var plan = planner.current
  plan.revise(catalog)
  plan
}
