// Says whether the combined reading fits what the family hopes for, and why.
import locale
import ../../share/fit { Fit, line_fit }
import ../../share/lettering { carved }
import ../../share/reasons
import ../../share/request { Hope }
import ../../share/stone { Stone }
import ./headstone { Headstone }
import ./labels { FitBadge }

pub view Verdict(stone: Stone, hope: Hope, reading_count: Int) {
  live overall = stone.fit(hope)

  <div class="card beside-stone" id="verdict">
    <Headstone stone={stone}>"From {reading_count.with_noun("reading", "readings")}"</Headstone>
    <div class="stack">
      <h2>{headline(@overall)}</h2>
      <dl class="facts">
        <div>
          <dt>"Surname"</dt>
          <dd><SurnameFit stone={stone} hope={hope}/></dd>
        </div>
        <div>
          <dt>{hope.event.year_label}</dt>
          <dd>
            <FitBadge fit={stone.fit_of(hope.year_line(), hope)}/>
            " {year_reason(stone, hope)}"
          </dd>
        </div>
      </dl>
      if @overall is :possible | :ruled_out {
        <small class="muted">
          "A ? is a character that nobody could read. Where readers disagree, their letters are stacked."
        </small>
      }
    </div>
  </div>
}

view SurnameFit(stone: Stone, hope: Hope) {
  live overall = stone.fit_of(:surname, hope)

  <FitBadge fit={@overall}/>
  if hope.other_spellings.is_empty() or @overall is :unread {
    " {reasons.explain(stone.surname, carved(hope.surname))}"
  } else {
    <SpellingFits stone={stone} hope={hope}/>
  }
  for form in reasons.missed_forms(stone, hope) {
    is_match = line_fit(stone.surname, carved(form.spelling)) is :matches
    <p class="near-miss">
      "A near miss: "
      <b>{form.spelling}</b>
      " ({form.meaning}) {if is_match { "would match" } else { "could fit" }}, but wasn't asked for."
    </p>
  }
}

// The spellings that fit come first, so that they aren't lost among ten.
view SpellingFits(stone: Stone, hope: Hope) {
  live judged = hope.spellings()
    .map(spelling => (spelling, line_fit(stone.surname, carved(spelling))))
    .sorted_by(((_, fit)) => fit is :ruled_out)

  <ul class="spelling-fits" aria-label="Each spelling">
    for (spelling, fit) in @judged key spelling {
      <li>
        <b><bdi>{spelling}</bdi></b>
        <FitBadge fit={fit}/>
        <small class="muted">{reasons.explain(stone.surname, carved(spelling))}</small>
      </li>
    }
  </ul>
}

fn year_reason(stone: Stone, hope: Hope) -> Text {
  fit = stone.fit_of(hope.year_line(), hope)
  if hope.give_or_take == 0 or fit is :unread {
    return reasons.explain(stone.lineups(hope.year_line()), carved("{hope.year}"))
  }

  if fit is :ruled_out { return "No year from {hope.range_words()} fits." }
  years = locale.list(reasons.fitting_years(stone, hope).map(year => "{year}"))
  "{years} {if fit is :matches { "matches" } else { "could fit" }}, out of {hope.range_words()}."
}

table headline(fit: Fit) -> Str {
  :matches   => "The reading matches in full"
  :possible  => "The reading could be this name"
  :ruled_out => "The reading doesn't fit"
  :unread    => "Nothing could be made out"
}
