import ./placards { Stands }
import ./road { Road }
import ./rules { Rule, Subject }
import ./turn { Turn }

var turn = Turn(Rule { owner: :mayor, subject: Subject { color: :red }, effect: :once }, 1)

view Page() {
  <main class="light">
    <Stands parade={@turn.parade} ruling={none}/><Road turn={@turn} time_at_line={none}/>
  </main>
}
