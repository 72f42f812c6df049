// One inquiry, as an editor sees it.
import locale
import ../../share/brief { Place }
import ../../share/pile { Status }
import ../../share/stone
import ../../src/desk { Case, CaseVisit }
import ./answer { AnswerCard }
import ./comparison { Comparison, ReadingLog }
import ./decision { Decision }
import ./labels { Fact, RequestFacts, StatusLabel }
import ./layout { Shell }
import ./note_form { NoteForm }
import ./verdict { Verdict }

view CaseScreen(number: Int) at "/desk/{number}" in Shell {
  live case = await Server.desk.one(number)
  live status = Status.of_inquiry(@case.standing.stage, @case.standing.reading_count)
  live combined = stone.combine(@case.readings.map(it => it.inscription))

  <title>"Inquiry {number}"</title>
  <main class="flow">
    <header>
      <hgroup>
        <h1>{@case.request.hope.words()}</h1>
        <p>"Inquiry no. {number}, from {@case.family}"</p>
      </hgroup>
      <StatusLabel status={@status} finding={@case.answer?.finding}/>
    </header>
    <div class="with-aside">
      <div class="stack">
        if @case.answer is some(answer) { <AnswerCard answer={answer}/> }
        if places_read(@case).size > 1 {
          <p class="alert warning" id="places">
            "The place was changed between visits. Check that these readings are all of one stone."
          </p>
        }
        if not @case.readings.is_empty() {
          <Verdict stone={@combined} hope={@case.request.hope} reading_count={@case.readings.size}/>
          <Comparison readings={@case.readings} hope={@case.request.hope}/>
        } else if not @case.set_aside.is_empty() {
          <p class="empty">"No reading has been saved since the change of grave."</p>
        } else if @case.standing.stage is :visiting {
          <p class="empty">"No volunteer has saved a reading yet."</p>
        } else if @case.standing.stage is :withdrawn {
          <p class="empty">"The family withdrew this before anyone had read the stone."</p>
        }
        if @case.standing.stage.is_open() {
          <Decision
            case={@case}
            fit={@combined.fit(@case.request.hope)}
            full_match={@combined.full_match(@case.request.hope)}
          />
        }
        if @case.standing.brief is some(brief) {
          <NoteForm cemetery={brief.cemetery} note={@case.cemetery_note else ""}/>
        }
      </div>
      <aside class="stack">
        <h2>"What the family asked"</h2>
        <dl class="facts">
          <RequestFacts request={@case.request}/>
          <Fact name="Received" text={locale.moment_date(@case.asked_at)}/>
        </dl>
        if not @case.readings.is_empty() {
          <h2>"Readings"</h2>
          <ReadingLog readings={@case.readings}/>
        }
        if not @case.set_aside.is_empty() {
          <h2>"Set aside"</h2>
          <p class="muted">"These readings are of another grave, so they don't count."</p>
          <ReadingLog readings={@case.set_aside} is_set_aside={true}/>
        }
        for visit in @case.visits { <VisitFacts visit={visit}/> }
      </aside>
    </div>
  </main>
}

fn places_read(case: Case) -> Set<Place> {
  visited = case.visits.filter(visit => case.readings.any(it => it.visit == visit.number))
  Set.of(visited.map(visit => visit.brief.place()))
}

view VisitFacts(visit: CaseVisit) {
  <h2>"Visit {visit.number}"</h2>
  <dl class="facts">
    <Fact name="Requested" text={locale.moment_date(visit.requested_at)}/>
    if visit.number > 1 {
      <Fact name="Compared with visit {visit.number - 1}" text={visit.destination.label}/>
    }
    <Fact name="Volunteers were sent to" text="{visit.brief.cemetery}\n{visit.brief.plot}"/>
    <Fact name="Directions" text={visit.brief.directions}/>
  </dl>
}
