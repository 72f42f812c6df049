// One inquiry, as its family sees it.
import locale
import widgets/dialog
import ../../src/inquiries { OwnInquiry }
import ./answer { AnswerCard }
import ./labels { Fact, RequestFacts }
import ./layout { Shell }
import ./verdict { Verdict }

view InquiryScreen(number: Int) at "/inquiries/{number}" in Shell {
  live inquiry = await Server.inquiries.one(number)

  <title>"Inquiry {number}"</title>
  <main class="flow">
    <hgroup>
      <h1>{@inquiry.request.hope.words()}</h1>
      <p>"Inquiry no. {number}"</p>
    </hgroup>
    <div class="with-aside">
      if @inquiry.outcome is some(outcome) {
        <div class="stack">
          <AnswerCard answer={outcome.answer}/>
          if outcome.reading_count > 0 {
            <Verdict
              stone={outcome.stone}
              hope={@inquiry.request.hope}
              reading_count={outcome.reading_count}
            />
          }
          if outcome.set_aside_count > 0 {
            <p class="muted" id="set-aside">
              "{outcome.set_aside_count.with_noun("reading was", "readings were")} set aside as being of another grave."
            </p>
          }
        </div>
      } else {
        <Progress inquiry={@inquiry}/>
      }
      <aside class="stack">
        <h2>"What you asked"</h2>
        <dl class="facts">
          <RequestFacts request={@inquiry.request}/>
          <Fact name="Sent" text={locale.moment_date(@inquiry.asked_at)}/>
        </dl>
        if @inquiry.stage.is_open() { <WithdrawButton number={number}/> }
      </aside>
    </div>
  </main>
}

view Progress(inquiry: OwnInquiry) {
  live is_visiting = inquiry.stage is :visiting

  if inquiry.stage is :withdrawn {
    <p class="alert">"You withdrew this inquiry, so nobody will visit the grave for it."</p>
  } else {
    <ol class="card steps">
      <li aria-current={if not @is_visiting { "step" }}>
        <h2>"An editor looks up the grave"</h2>
        <p>"They write directions that leave out the name and the year."</p>
      </li>
      <li aria-current={if @is_visiting { "step" }}>
        <h2>"Volunteers read the stone"</h2>
        <p>"Each one reads it alone. A badly worn stone may need more than one visit."</p>
      </li>
      <li>
        <h2>"You get an answer"</h2>
        <p>"We'll email you. It will be on this page, with all that could be read."</p>
      </li>
    </ol>
  }
}

view WithdrawButton(number: Int) {
  fn is_sure() -> Bool {
    await dialog.confirm(
      "Withdraw this inquiry?",
      detail: "It won't be answered. You can ask again later.",
      accept: "Withdraw",
      is_destructive: true,
    )
  }

  <div>
    <button on.click={if await is_sure() { await Server.inquiries.withdraw(number) }}>
      "Withdraw inquiry"
    </button>
  </div>
}
