// Small pieces that several screens show.
import ../../share/finding { Finding }
import ../../share/fit { Fit }
import ../../share/pile { Status }
import ../../share/request { Request }
import ../../share/unseen { shows_nothing }

pub view StatusLabel(status: Status, finding: Finding?) {
  <span class="status" class.warning={status is :new} class.success={status is :read}>
    {status.label}
    if finding is some(sent) { ": {sent.label}" }
  </span>
}

pub view FitBadge(fit: Fit) {
  <span
    class="badge"
    class.success={fit is :matches}
    class.warning={fit is :possible}
    class.danger={fit is :ruled_out}
  >
    {fit.label}
  </span>
}

pub view FindingBadge(finding: Finding) {
  <span
    class="badge"
    class.success={finding is :confirmed}
    class.warning={finding is :possible}
    class.danger={finding is :different}
  >
    {finding.label}
  </span>
}

// One line of a <dl class="facts">, which is left out if there's nothing to say.
pub view Fact(name: Str, text: Str) {
  if not shows_nothing(text) { <div><dt>{name}</dt><dd>{text}</dd></div> }
}

// The screen's heading has the surname and the year, which is all there is to a plain request.
pub view RequestFacts(request: Request) {
  live hope = request.hope

  if not @hope.other_spellings.is_empty() {
    <Fact name="Spellings" text={@hope.spellings().join(", ")}/>
  }
  if @hope.give_or_take > 0 {
    <Fact
      name={@hope.event.year_label}
      text="{@hope.year}, give or take {@hope.give_or_take}: {@hope.range_words()}"
    />
  }
  <Fact name="Cemetery" text={request.cemetery}/>
  <Fact name="Grave" text={request.plot}/>
  <Fact name="Message" text={request.message}/>
}
