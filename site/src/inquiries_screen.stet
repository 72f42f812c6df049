// A family's own inquiries.
import icons { Icon }
import locale
import ../../src/inquiries { OwnInquiry }
import ./labels { FindingBadge }
import ./layout { Shell }

view InquiriesScreen() at "/inquiries" in Shell {
  live mine = await Server.inquiries.mine()

  <title>"My inquiries"</title>
  <main class="flow">
    <header>
      <h1>"My inquiries"</h1>
      <a class="button primary" href="/inquiries/new">"Ask about a grave"</a>
    </header>
    if @mine.is_empty() {
      <div class="empty">
        <Icon name={icons.search}/>
        <h2>"Is it your ancestor's grave?"</h2>
        <p>
          "Tell us the surname and year that you hope to find, and volunteers will go and read the stone."
        </p>
      </div>
    }
    <ul class="tiles">
      for inquiry in @mine { <InquiryTile inquiry={inquiry}/> }
    </ul>
  </main>
}

view InquiryTile(inquiry: OwnInquiry) {
  <li class="card">
    <h2><a href="/inquiries/{inquiry.number}">{inquiry.request.hope.words()}</a></h2>
    <p>{inquiry.request.cemetery}</p>
    <footer>
      if inquiry.outcome is some(outcome) {
        <FindingBadge finding={outcome.answer.finding}/>
      } else {
        <span class="status">{inquiry.stage.label}</span>
      }
      <small class="muted">"No. {inquiry.number} · {locale.moment_date(inquiry.asked_at)}"</small>
    </footer>
  </li>
}
