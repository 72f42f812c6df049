// What a visitor sees: what the desk does, beside the form for signing in.
import ../../share/collation { Lineup, line_up }
import ../../share/lettering { carved }
import ../../share/stone { Stone }
import ./headstone { Headstone }
import ./sign_in { SignInForm }

pub view Welcome() {
  live example = Stone {
    surname: combined(["W?ŚNI??SK?", "?ISN??WS?A"]),
    born: combined(["18?7"]),
    died: combined(["1912"]),
  }

  <main class="flow welcome">
    <hgroup>
      <h1>"Headstone Desk"</h1>
      <p>
        "Is it your ancestor's grave? Tell us the name that you hope to find. Volunteers read the worn stone without knowing it, and we put their readings together."
      </p>
    </hgroup>
    <div class="beside-stone">
      <Headstone stone={@example}>
        "Say that one volunteer reads "
        <span class="quoted">"W?ŚNI??SK?"</span>
        ", and another "
        <span class="quoted">"?ISN??WS?A"</span> "."
      </Headstone>
      <SignInForm/>
    </div>
  </main>
}

fn combined(readings: [Str]) -> List<Lineup> { line_up(readings.map(reading => carved(reading))) }
