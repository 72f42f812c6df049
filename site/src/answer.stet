// The form in which an editor answers, and the answer as it's shown afterward.
import locale
import ../../share/finding { Finding }
import ../../share/fit { Fit }
import ../../share/request { Match, Prose }
import ../../share/unseen { shows_nothing }
import ../../src/answers { ShownAnswer }
import ./labels { FindingBadge }

pub data Reply { finding: Finding, message: Prose }

// What the family is told. "Confirmed" says which spelling and which year the stone has.
fn wording(finding: Finding, named: Match?) -> Text {
  if finding is :confirmed and named is some(found) { found.words() } else { finding.meaning }
}

pub view AnswerForm(fit: Fit, full_match: Match?, on.send: Reply) {
  <form on.submit={await on.send(form)}>
    <fieldset name="finding">
      <legend>"What should the family be told?"</legend>
      for finding in Finding.all if finding.is_supported_by(fit) {
        <label>
          <input
            type="radio"
            name="finding"
            value={finding.name}
            aria-label={finding.label}
            required
          />
          <span>
            <b>{finding.label}</b> " " <span class="muted">{wording(finding, full_match)}</span>
          </span>
        </label>
      }
    </fieldset>
    if fit is not :matches {
      <p class="muted">
        "You can only confirm a stone if every character is settled, and matches."
        if fit is not :ruled_out { " You can only rule one out if the reading doesn't fit." }
      </p>
    }
    <div><label>"Message to the family" <textarea name="message" rows="4"></textarea></label></div>
    <footer><button class="primary">"Send answer"</button></footer>
  </form>
}

pub view AnswerCard(answer: ShownAnswer) {
  <article class="card stack" id="answer">
    <div><FindingBadge finding={answer.finding}/></div>
    <h2>{wording(answer.finding, answer.named)}</h2>
    if not shows_nothing(answer.message) { <p class="prose">{answer.message}</p> }
    <small class="muted">"{answer.editor}, {locale.moment_date(answer.at)}"</small>
  </article>
}
