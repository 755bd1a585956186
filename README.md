# Forest Corridor Planner

A web page in Stet for planning woodland corridors. SPEC.md has the brief.
