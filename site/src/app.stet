// A planner for woodland corridors. README.md says how its folders fit together.
import widgets/toasts
import widgets/tooltips
import ./commands
import ./map/map { ForestMap }
import ./map/readout { Legend, Readout }
import ./panels/animal_picker { AnimalPicker }
import ./panels/key_cells { KeyCells }
import ./panels/order { NurseryOrder }
import ./panels/palette { Palette }
import ./panels/species_table { SpeciesTable }
import ./panels/supply { SupplyMeter }
import ./panels/top_bar { TopBar }
import ./panels/years { Years }

view Page() {
  <div class="page" on.keydown={commands.press(event)}>
    <TopBar/>
    <main>
      <div class="workbench">
        <div class="planting"><Palette/><SupplyMeter/></div>
        <div class="board"><ForestMap/><Readout/></div>
        <div class="growth"><Legend/><Years/></div>
        <div class="findings"><AnimalPicker/><KeyCells/></div>
      </div>
      <div class="tables"><NurseryOrder/><SpeciesTable/></div>
    </main>
    <toasts.ToastList/>
    <tooltips.Tooltips/>
  </div>
}
