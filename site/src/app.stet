import ./drawing/court_map { CourtMap }
import ./drawing/scene { Scene }
import ./rules/drill { Drill }
import ./rules/play { Play }
import ./rules/route { Route, Stance }

view Page() {
  live attack = Play(Drill { level: :schools, number: 1 })

  <main class="flow dark">
    <h1>"Sightline"</h1>
    <CourtMap
      shown={Scene(@attack, Route(Stance { spot: 20, heading: 270 }), 0.0)}
      aria-label="The court from above"
    />
  </main>
}
