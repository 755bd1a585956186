import ./map/map { ForestMap }

view Page() {
  <main>
    <h1>"Forest Corridor Planner"</h1>
    <ForestMap/>
  </main>
}
