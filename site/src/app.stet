view Page() {
  <main class="flow"><h1>"Forest Corridor Planner"</h1></main>
}
