// Draws a combined reading as the stone itself.
import ../../share/collation { Cell, Lineup }
import ../../share/inscription { Line }
import ../../share/stone { Stone }

pub view Headstone(stone: Stone, children: view()) {
  live longest = stone.surname.map(lineup => lineup.cells.size).max() else 0

  <figure class="headstone">
    <div class="slab" lang="pl" style.--letters={max(@longest, 8)}>
      <span class="ornament" aria-hidden="true">"❦"</span>
      <CarvedLine line={:surname} lineups={stone.surname}/>
      <div class="years">
        <CarvedLine line={:born} lineups={stone.born}/>
        <CarvedLine line={:died} lineups={stone.died}/>
      </div>
    </div>
    <figcaption>children()</figcaption>
  </figure>
}

// If readers counted different lengths, each of those is drawn.
view CarvedLine(line: Line, lineups: [Lineup]) {
  if not lineups.is_empty() {
    <div class="line {line.name}" role="group" aria-label={line.label}>
      if line is not :surname { <small lang="en">{line.name}</small> }
      for i, lineup in lineups key i {
        if i > 0 { <small lang="en">"or"</small> }
        <p class="carving" dir="auto">
          for position, cell in lineup.cells key position { <Character cell={cell}/> }
        </p>
      }
    </div>
  }
}

pub view Character(cell: Cell) {
  match cell {
    :settled(letter) => <span class="character">"{letter}"</span>
    :unread => <span class="character unread" title="Nobody could read this">"?"</span>
    :disputed(letters) => <mark class="character disputed" title="Readers disagree">
      for i, letter in letters key i {
        if i > 0 { <span class="sr-only">"/"</span> }
        <span>"{visible(letter)}"</span>
      }
    </mark>
  }
}

pub fn visible(character: Char) -> Char {
  if character == ' ' { '␣' } else { character }
}
