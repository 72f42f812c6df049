// Says whether the combined reading fits what the family hopes for, and why.
import ../../share/fit { Fit }
import ../../share/inscription { Line }
import ../../share/reasons
import ../../share/request { Hope }
import ../../share/stone { Stone }
import ./headstone { Headstone }
import ./labels { FitBadge }

pub view Verdict(stone: Stone, hope: Hope, reading_count: Int) {
  live overall = stone.fit(hope)

  <div class="card beside-stone" id="verdict">
    <Headstone stone={stone} caption="From {reading_count.with_noun("reading", "readings")}"/>
    <div class="stack">
      <h2>{headline(@overall)}</h2>
      <dl class="facts">
        for line in [Line.surname, hope.year_line()] key line {
          <div>
            <dt>{line.label}</dt>
            <dd>
              <FitBadge fit={stone.fit_of(line, hope)}/>
              " {reasons.explain(stone.lineups(line), hope.characters(line))}"
            </dd>
          </div>
        }
      </dl>
      if @overall is :possible | :ruled_out {
        <small class="muted">
          "A ? is a character that nobody could read. Where readers disagree, their letters are stacked."
        </small>
      }
    </div>
  </div>
}

table headline(fit: Fit) -> Str {
  :matches   => "The reading matches in full"
  :possible  => "The reading could be this name"
  :ruled_out => "The reading doesn't fit"
  :unread    => "Nothing could be made out"
}
