// Readings lined up character by character, with what they add up to underneath.
import locale
import ../../share/collation { Cell, Lineup }
import ../../share/fit { Mark }
import ../../share/inscription { Inscription, Line }
import ../../share/lettering { illegible, spelled }
import ../../share/request { Hope }
import ../../share/stone
import ../../share/unseen { shows_nothing }
import ../../src/readings { ShownReading }
import ./headstone { Character, visible }

// Only an editor's screen has a `hope` to pass.
pub view Comparison(readings: [ShownReading], hope: Hope? = none) {
  live combined = stone.combine(readings.map(it => it.inscription))

  if readings.all(it => it.inscription.is_empty()) { return }
  <div class="card comparison">
    for line in Line.all {
      lineups = @combined.lineups(line)
      if lineups.size > 1 {
        <p class="alert warning">
          "{line.label}: readers counted {lengths(lineups)} characters. Only readings of equal length are lined up."
        </p>
      }
      for lineup in lineups key lineup.cells.size {
        <Grid line={line} cells={lineup.cells} readings={readings} hope={hope}/>
      }
    }
    <p class="legend muted">
      <span><span class="swatch filled"></span>"Read only once"</span>
      <span><span class="swatch clash"></span>"Readers disagree"</span>
      <span><b>"?"</b>"Illegible"</span>
    </p>
  </div>
}

fn lengths(lineups: [Lineup]) -> Text { locale.list(lineups.map(lineup => "{lineup.cells.size}")) }

view Grid(line: Line, cells: [Cell], readings: [ShownReading], hope: Hope?) {
  live aligned = readings.filter(it => it.inscription.characters(line).size == cells.size)
  live candidates = hope?.candidates(line) else []
  live lined_up = @candidates.filter(hoped => hoped.size == cells.size)

  <div class="scroller" tabindex="0" role="group" aria-label={line.label}>
    // A name in Hebrew runs from right to left. The labels have their own `dir`, so they don't
    // count.
    <table class="grid {line.name}" dir="auto">
      <caption dir="ltr">{line.label}</caption>
      <tbody>
        for i, reading in @aligned key i {
          <tr class="reading">
            <th scope="row" dir="ltr">{reader_label(reading)}</th>
            for position, character in reading.inscription.characters(line) key position {
              <td
                class.gap={character == illegible}
                class.clash={character != illegible and cells[position] is :disputed(_)}
              >
                "{visible(character)}"
              </td>
            }
          </tr>
        }
        <tr class="combined">
          <th scope="row" dir="ltr">"Combined"</th>
          for position, cell in cells key position {
            <td class.filled={was_read_once(@aligned, line, position)}>
              <Character cell={cell}/>
            </td>
          }
        </tr>
        // A row for each of eleven years would bury the readings, and the verdict says which fit.
        if line is not :surname and @candidates.size > 1 and hope is some(asked) {
          <tr class="hoped">
            <th scope="row" dir="ltr">"Hoped for"</th>
            <td colspan="4">{asked.range_words()}</td>
          </tr>
        } else {
          for i, hoped in @lined_up key i { <HopedRow cells={cells} hoped={hoped}/> }
        }
      </tbody>
    </table>
  </div>
  if not @candidates.is_empty() and @lined_up.is_empty() {
    <p class="muted length">{other_length(@candidates, cells.size)}</p>
  }
}

fn other_length(candidates: [List<Char>], length: Int) -> Text {
  [hoped] = candidates else return "None of the spellings has {length} characters."
  "{spelled(hoped)} has {hoped.size} characters, and this has {length}."
}

view HopedRow(cells: [Cell], hoped: [Char]) {
  <tr class="hoped">
    <th scope="row" dir="ltr">"Hoped for"</th>
    for position, character in hoped key position {
      mark = fit.mark(cells[position], character)
      <td class="mark-{mark.name}" title={meaning(mark)}>"{visible(character)}"</td>
    }
  </tr>
}

table meaning(mark: Mark) -> Str {
  :agrees    => "This is what was read"
  :gap       => "Nobody could read this"
  :contested => "Some readers saw this, and some didn't"
  :differs   => "Something else was read"
}

fn was_read_once(aligned: [ShownReading], line: Line, position: Int) -> Bool {
  aligned.count(it => it.inscription.characters(line)[position] != illegible) == 1
}

fn reader_label(reading: ShownReading) -> Text {
  name = if reading.is_own { "You" } else { reading.reader }
  if reading.is_second_look { "{name}, again" } else { name }
}

// Who read the stone and when, with whatever they noticed. Readings that were set aside aren't
// lined up anywhere, so they're spelled out here.
pub view ReadingLog(readings: [ShownReading], is_set_aside: Bool = false) {
  <ul class="list" aria-label={if is_set_aside { "Set aside" } else { "Readings" }}>
    for i, reading in readings key i {
      <li>
        <div>
          {reader_label(reading)}
          <small>"Visit {reading.visit} · {locale.moment_date(reading.at)}"</small>
          if reading.is_second_look { <small>"Read after seeing the earlier readings"</small> }
          if is_set_aside { <SpelledOut inscription={reading.inscription}/> }
          if not shows_nothing(reading.remarks) { <p class="prose">"“{reading.remarks}”"</p> }
        </div>
      </li>
    }
  </ul>
}

view SpelledOut(inscription: Inscription) {
  for line in Line.all {
    text = spelled(inscription.characters(line))
    if not text.is_empty() {
      <div class="prose">"{line.label}: " <bdi>{text}</bdi></div>
    }
  }
}
