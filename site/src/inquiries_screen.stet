// A family's own inquiries.
import ../../src/inquiries
import ./layout { Shell }

view InquiriesScreen() at "/inquiries" in Shell {
  live mine = await Server.inquiries.mine()

  <title>"My inquiries"</title>
  <main class="flow">
    <header>
      <h1>"My inquiries"</h1>
      <a class="button primary" href="/inquiries/new">"Ask about a grave"</a>
    </header>
    <ul class="list">
      for inquiry in @mine {
        hope = inquiry.request.hope
        <li>"{hope.surname}, {hope.event.name} {hope.year}"</li>
      }
    </ul>
  </main>
}
