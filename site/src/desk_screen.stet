// The editors' list of inquiries.
import extra/data_table { DataTable }
import widgets/relative_time { RelativeTime }
import widgets/tabs
import ../../share/pile { Pile }
import ../../src/queue { Entry }
import ./labels { FitBadge, StatusLabel }
import ./layout { Shell }

view DeskScreen(edit pile: Pile = :desk) at "/desk" in Shell {
  live queue = await Server.queue.list(@pile)

  <title>"Inquiry desk"</title>
  <main class="flow">
    <h1>"Inquiry desk"</h1>
    <tabs.Tabs
      id="piles"
      aria-label="Piles"
      items={Pile.all}
      selected={@pile}
      on.select={@pile = value}
    >
      view label(tab) {
        "{tab.label} "
        <span class="badge">"{@queue.sizes.first_where(it => it.pile == tab)?.size else 0}"</span>
      }
    </tabs.Tabs>
    <tabs.Panel id="piles">
      if @queue.entries.is_empty() {
        <p class="empty">{@pile.if_empty}</p>
      } else {
        <Entries key={@pile} entries={@queue.entries} pile={@pile}/>
      }
    </tabs.Panel>
  </main>
}

// Open inquiries begin with the oldest, and closed ones with the latest.
view Entries(entries: List<Entry>, pile: Pile) {
  live columns = [
    data_table.column("hope", "Hoped for", cell_class: "wrap", also_shows: ["other_spellings"]),
    data_table.column("number", "No."),
    data_table.column("cemetery", "Cemetery", cell_class: "wrap"),
    data_table.column("family", "From", cell_class: "wrap wide-only"),
    data_table.column("status", "Status", searchable: false),
    data_table.column("reading_count", "Readings", cell_class: "wide-only", searchable: false),
    data_table.column("fit", "Fit", searchable: false),
    data_table.column("changed_at", "Last change"),
  ]
  live table = data_table.table(
    entries,
    entry => "{entry.number}",
    @columns,
    default_sort: if pile is :closed { "-changed_at" } else { "number" },
  )

  <DataTable table={@table} label="Inquiries">
    view cell(entry, field) {
      match field {
        "hope" => {
          <a class="row-link" href="/desk/{entry.number}">{entry.hope}</a>
          if not entry.other_spellings.is_empty() {
            <div><small class="muted">"Or {entry.other_spellings}"</small></div>
          }
        }
        "status" => <StatusLabel status={entry.status} finding={entry.finding}/>
        "fit" => if entry.fit is some(fit) { <FitBadge fit={fit}/> }
        "changed_at" => <RelativeTime at={entry.changed_at} is_past={true}/>
        else => "{@table.cell_text(entry, field)}"
      }
    }
  </DataTable>
}
