// The staff's list of what's removed. For anyone else the query is refused, and they get the error
// page.
import extra/data_table { Query }
import widgets/dialog { Dialog }
import widgets/relative_time { RelativeTime }
import ../../src/removed_list { Kind, ListedRemoval }
import ../../src/removing
import ./layout { Shell }
import ./thread_text { RemovedWords }

table noun(kind: Kind) -> Str {
  :thread       => "thread"
  :body         => "opening post"
  :reply        => "reply"
  :closing_note => "closing note"
  :answer       => "answer"
}

fn name_of(row: ListedRemoval) -> Text { "{row.author}'s {noun(row.kind)}" }

view RemovedScreen(edit page: Int = 1, edit page_size: Int = 25) at "/removed" in Shell {
  live found = await Server.removed_list.list(Query { page: @page, page_size: @page_size })
  live query = Query { page: @page, page_size: @page_size }
  live columns = [
    data_table.column("title", "What", sortable: false, cell_class: "wrap"),
    data_table.column("removed_by", "Removed by", sortable: false),
    data_table.column("at", "When", sortable: false),
    data_table.column("reason", "Why", sortable: false, cell_class: "wrap reason"),
    data_table.actions_column("Actions", width: 160),
  ]
  live table = data_table.table(
    @found.rows,
    row => "{row.thread_id} {row.text_id else ""}",
    @columns,
    @query,
    server_total: @found.total,
    is_loading: @found.query != @query,
    on.query: (@page, @page_size) = (value.page, value.page_size),
  )
  var opened: ListedRemoval? = none

  <title>"Removed"</title>
  <hgroup><h1>"Removed"</h1><p>"Only staff can read these, or restore them."</p></hgroup>
  <data_table.Table table={@table} label="What's removed" empty="Nothing has been removed.">
    view cell(row, field) {
      match field {
        "title" => {
          <div class="two-lines">
            <strong>{name_of(row)}</strong>
            <small><a href="/threads/{row.thread_id}">{row.title}</a></small>
          </div>
        }
        "removed_by" => <span class="remover">{row.removed_by}</span>
        "at" => <RelativeTime class="muted" at={row.at} is_past={true}/>
        "reason" => "{row.reason}"
        else => <Actions row={row} on.show={@opened = row}/>
      }
    }
  </data_table.Table>
  if @found.total > 0 { <data_table.Footer table={@table}/> }
  if @opened is some(row) and row.text_id is some(text_id) {
    <Dialog aria-label={name_of(row)} on.close={@opened = none}>
      <h2>{name_of(row)}</h2>
      <RemovedWords thread_id={row.thread_id} text_id={text_id}/>
      <footer><button on.click={@opened = none}>"Hide"</button></footer>
    </Dialog>
  }
}

view Actions(row: ListedRemoval, on.show) {
  live label = "{name_of(row)}: {row.title}"

  if row.text_id is not none {
    <button class="ghost small" aria-label="Show {@label}" on.click={on.show()}>"Show"</button>
  }
  <button class="ghost small" aria-label="Restore {@label}" on.click={await restore(row)}>
    "Restore"
  </button>
}

fn restore(row: ListedRemoval) {
  match row.text_id {
    none => await Server.removing.restore_thread(row.thread_id)
    some(text_id) => await Server.removing.restore_text(row.thread_id, text_id)
  }
}
