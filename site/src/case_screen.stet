// One inquiry, as an editor sees it.
import calls
import locale
import widgets/toasts
import ../../share/brief { Brief }
import ../../share/stone
import ../../src/desk { Case, CaseVisit }
import ./brief_form { BriefForm }
import ./comparison { Comparison, ReadingLog }
import ./labels { Fact, RequestFacts, StageBadge }
import ./layout { Shell }
import ./verdict { Verdict }

view CaseScreen(number: Int) at "/desk/{number}" in Shell {
  live case = await Server.desk.one(number)

  <title>"Inquiry {number}"</title>
  <main class="flow">
    <header>
      <hgroup>
        <h1>{@case.request.hope.words()}</h1>
        <p>"Inquiry no. {number}, from {@case.family}"</p>
      </hgroup>
      <StageBadge stage={@case.standing.stage}/>
    </header>
    <div class="with-aside">
      <div class="stack">
        if not @case.readings.is_empty() {
          <Verdict
            stone={stone.combine(@case.readings.map(it => it.inscription))}
            hope={@case.request.hope}
            reading_count={@case.readings.size}
          />
          <Comparison readings={@case.readings} hope={@case.request.hope}/>
        } else if @case.standing.stage is :visiting {
          <p class="empty">"No volunteer has saved a reading yet."</p>
        }
        if @case.standing.stage.is_open() { <Decision case={@case}/> }
      </div>
      <aside class="stack">
        <h2>"What the family asked"</h2>
        <dl class="facts">
          <RequestFacts request={@case.request}/>
          <Fact name="Received" text={locale.moment_date(@case.asked_at)}/>
        </dl>
        if not @case.readings.is_empty() {
          <h2>"Readings"</h2>
          <ReadingLog readings={@case.readings}/>
        }
        for visit in @case.visits { <VisitFacts visit={visit}/> }
      </aside>
    </div>
  </main>
}

view VisitFacts(visit: CaseVisit) {
  <h2>"Visit {visit.number}"</h2>
  <dl class="facts">
    <Fact name="Requested" text={locale.moment_date(visit.requested_at)}/>
    <Fact name="Volunteers were sent to" text="{visit.brief.cemetery}\n{visit.brief.plot}"/>
    <Fact name="Directions" text={visit.brief.directions}/>
  </dl>
}

view Decision(case: Case) {
  live decision = calls.deciding_on(case.standing)

  fn send_volunteers(brief: Brief) {
    await Server.desk.send_volunteers(@decision.seen, brief)
    toasts.show("The grave is on the volunteers' list.", kind: :success)
  }

  <div class="card stack">
    <BriefForm case={case} on.send={await send_volunteers(value)}/>
  </div>
}
