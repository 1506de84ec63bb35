// The advisers' list of questions.
import locale
import extra/data_table { FilterOption, Query }
import widgets/tabs
import ../../share/conversations { Status, Topic }
import ../../src/queue { Row }
import ./layout { Shell }

const handlers: List<FilterOption> = [
  FilterOption { value: "me", label: "You" },
  FilterOption { value: "colleague", label: "A colleague" },
  FilterOption { value: "nobody", label: "Nobody yet" },
]

table tab_label(status: Status) -> Str {
  :with_desk  => "To answer"
  :with_asker => "With the asker"
  :closed     => "Closed"
}

table empty_text(status: Status) -> Str {
  :with_desk  => "Nobody is waiting for an answer."
  :with_asker => "No question is waiting on its asker."
  :closed     => "No question has been closed yet."
}

view QueueScreen(
  edit status: Status = :with_desk,
  edit search: Text = "",
  edit filter: Text = "",
  edit sort: Text = "",
  edit page: Int = 1,
  edit page_size: Int = 25,
) at "/desk" in Shell {
  // An awaited call can only use the screen's parameters, so it can't be given `@query`.
  live queue =
    await Server.queue.list(@status, query_of(@search, @filter, @sort, @page, @page_size))
  live query = query_of(@search, @filter, @sort, @page, @page_size)

  live table = data_table.table(
    @queue.page.rows,
    row => row.id,
    columns(),
    @query,
    default_sort: @status.default_sort(),
    server_total: @queue.page.total,
    is_loading: @queue.page.query != @query,
    on.query: (@search, @filter, @sort, @page, @page_size) = value.parts(),
  )

  <title>"The desk"</title>
  <main class="flow">
    <header>
      <hgroup>
        <h1>"The desk"</h1>
        <p>"You can't see who asked a question, or whether two came from the same person."</p>
      </hgroup>
    </header>
    <tabs.Tabs
      id="statuses"
      aria-label="Status"
      items={Status.all}
      selected={@status}
      on.select={(@status, @page) = (value, 1)}
    >
      view label(shown) {
        "{tab_label(shown)} " <span class="badge">{@queue.counts[Int(shown)]}</span>
      }
    </tabs.Tabs>
    <tabs.Panel id="statuses">
      <data_table.DataTable table={@table} label="Questions" empty={empty_text(@status)}>
        view cell(row, field) {
          <Cell row={row} field={field} text={@table.cell_text(row, field)}/>
        }
      </data_table.DataTable>
    </tabs.Panel>
  </main>
}

fn query_of(search: Str, filter: Str, sort: Str, page: Int, page_size: Int) -> Query {
  Query { search, filter, sort, page, page_size }
}

fn columns() -> List<data_table.Column> {
  topics = Topic.all.map(topic => FilterOption { value: topic.name, label: topic.label })
  [
    data_table.column("subject", "Question", cell_class: "wrap"),
    data_table.column("topic", "Topic", options: topics),
    data_table.column("shared", "Shared", sortable: false, cell_class: "wrap"),
    data_table.column("adviser", "Taken by", options: handlers),
    data_table.column("asked_on", "Asked"),
    data_table.column("active_on", "Last active", cell_class: "wide-only"),
  ]
}

view Cell(row: Row, field: Str, text: Str) {
  match field {
    "subject" => <a class="row-link" href="/desk/{row.id}">{row.subject}</a>
    "topic" => "{row.topic.label}"
    "asked_on" => "{locale.date(row.asked_on)}"
    "active_on" => "{locale.date(row.active_on)}"
    "shared" if text.is_empty() => <span class="muted">"Nothing"</span>
    "adviser" if text.is_empty() => <span class="muted">"Nobody"</span>
    else => "{text}"
  }
}
