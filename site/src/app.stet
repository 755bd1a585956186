// A planner for woodland corridors. README.md says how its folders fit together.
import widgets/dialog
import widgets/toasts
import widgets/tooltips
import ./commands
import ./map/map { ForestMap }
import ./map/message_line { MessageLine }
import ./map/readout { Legend, Readout }
import ./panels/animal_picker { AnimalPicker }
import ./panels/order { NurseryOrder }
import ./panels/palette { Palette }
import ./panels/species_table { SpeciesTable }
import ./panels/supply { Supplies }
import ./panels/top_bar { TopBar }
import ./panels/unreadable_plans { UnreadablePlans }
import ./panels/weak_cells { WeakCells }
import ./panels/years { Years }
import ./state/strokes
import ./state/unreadable

// An unreadable plan is discarded only once the planner has said so.
claim before unreadable.discard(_) { dialog.confirm returned true }

view Page() {
  <div class="page" class.stroking={strokes.is_stroking} on.keydown={commands.press(event)}>
    <TopBar/>
    <main>
      <div class="notices"><UnreadablePlans/></div>
      <div class="workbench">
        <div class="planting">
          <div class="brushes"><Palette/></div>
          <div class="seedlings"><Supplies/></div>
        </div>
        <div class="board"><ForestMap/><Readout/><MessageLine/></div>
        <div class="growth"><Legend/><Years/></div>
        <div class="findings"><AnimalPicker/><WeakCells/></div>
      </div>
      <div class="tables"><NurseryOrder/><SpeciesTable/></div>
    </main>
    <dialog.ConfirmDialog/>
    <toasts.ToastList/>
    <tooltips.Tooltips/>
  </div>
}
