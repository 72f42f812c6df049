// A volunteer's graves: those that need a visit, and those that they've read.
import icons { Icon }
import locale
import text_search
import ../../src/visits { Grave }
import ./layout { Shell }

view GravesScreen(edit place: Text = "") at "/graves" in Shell {
  live graves = await Server.visits.list()
  live nearby = @graves.to_read.filter(it => text_search.contains(it.errand.brief.cemetery, @place))

  <title>"Graves to read"</title>
  <main class="flow">
    <header>
      <hgroup>
        <h1>"Graves to read"</h1>
        <p>"You aren't told whose grave it may be, so that you read only what's there."</p>
      </hgroup>
      if not @graves.to_read.is_empty() {
        <div>
          <input
            type="search"
            aria-label="Cemetery or town"
            placeholder="Cemetery or town"
            value={edit @place}
          />
        </div>
      }
    </header>
    if @nearby.is_empty() {
      <div class="empty">
        <Icon name={icons.footprints}/>
        <p>
          if @graves.to_read.is_empty() {
            "No grave is waiting for you."
          } else {
            "No grave is waiting there."
          }
        </p>
      </div>
    }
    <ul class="tiles" id="to-read">
      for grave in @nearby key grave.errand.number { <GraveTile grave={grave}/> }
    </ul>
    if not @graves.read.is_empty() {
      <section>
        <h2>"Stones that you've read"</h2>
        <ul class="list" id="read">
          for grave in @graves.read key grave.errand.number { <ReadRow grave={grave}/> }
        </ul>
      </section>
    }
  </main>
}

view GraveTile(grave: Grave) {
  live errand = grave.errand

  <li class="card">
    <h2><a href="/graves/{@errand.number}">{@errand.brief.cemetery}</a></h2>
    <p>{@errand.brief.plot}</p>
    <footer>
      <span class="badge" class.warning={grave.reading_count == 0}>
        if @errand.visit > 1 { "Visit {@errand.visit}: " }
        {grave.reading_count.with_noun("reading", "readings")}
      </span>
      <small class="muted">"No. {@errand.number} · {locale.moment_date(grave.requested_at)}"</small>
    </footer>
  </li>
}

view ReadRow(grave: Grave) {
  <li>
    <div>
      <a href="/graves/{grave.errand.number}">{grave.errand.brief.cemetery}</a>
      <small>"No. {grave.errand.number} · {grave.errand.brief.plot}"</small>
    </div>
    <span class="badge">
      if grave.is_open { "Open" } else { "Closed" }
    </span>
  </li>
}
