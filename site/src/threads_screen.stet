// The first screen, which lists every thread. Its search and its filters are kept in the address.
import extra/data_table { DataTable, FilterOption, Query }
import widgets/relative_time { RelativeTime }
import ../../src/rows { Status }
import ../../src/threads { ListedThread }
import ../../src/topics
import ./layout { Shell }
import ./thread_parts { StatusBadge, status_label }
import ./topics_screen { NoTopics }

view ThreadsScreen(
  edit search: Text = "",
  edit filter: Text = "",
  edit sort: Text = "",
  edit page: Int = 1,
  edit page_size: Int = 25,
) at "/" in Shell {
  live all_topics = await Server.topics.list()
  live found = await Server.threads.list(Query {
    search: @search,
    filter: @filter,
    sort: @sort,
    page: @page,
    page_size: @page_size,
  })

  live query = Query {
    search: @search,
    filter: @filter,
    sort: @sort,
    page: @page,
    page_size: @page_size,
  }

  live columns = columns_for(@all_topics)
  live table = data_table.table(
    @found.rows,
    thread => thread.id,
    @columns,
    @query,
    default_sort: "-active_at",
    server_total: @found.total,
    is_loading: @found.query != @query,
    own_filters: ["by"],
    on.query: (@search, @filter, @sort, @page, @page_size) = value.parts(),
  )

  <title>"Threads"</title>
  <header>
    <hgroup><h1>"Threads"</h1><p>"Problems on the cluster, and how they were solved."</p></hgroup>
    <a class="button primary" href="/ask">"Ask for help"</a>
  </header>
  if @all_topics.is_empty() {
    <NoTopics/>
    return
  }
  <DataTable table={@table} label="All threads" empty="Nobody has asked for help yet.">
    view cell(thread, field) { <Cell thread={thread} field={field}/> }
    view filters() {
      <label>
        <input
          type="checkbox"
          checked={@query.filter_value("by") == "me"}
          on.change={@table.show(@query.with_filter_value("by", if checked { "me" } else { "" }))}
        />
        "Only mine"
      </label>
    }
  </DataTable>
}

fn columns_for(all_topics: [topics.ListedTopic]) -> List<data_table.Column> {
  topic_options = all_topics.map(topic => FilterOption { value: topic.id, label: topic.name })
  statuses =
    Status.all.map(status => FilterOption { value: status.name, label: status_label(status) })
  [
    data_table.column("title", "Problem", sortable: false, cell_class: "wrap"),
    data_table.column("topic", "Topic", sortable: false, options: topic_options),
    data_table.column("status", "Status", sortable: false, options: statuses),
    data_table.column("active_at", "Last activity"),
  ]
}

view Cell(thread: ListedThread, field: Str) {
  match field {
    "title" => {
      <div class="two-lines">
        <a class="row-link" href="/threads/{thread.id}">{thread.title}</a>
        <small class="muted">{thread.asker}</small>
      </div>
    }
    "topic" => "{thread.topic}"
    "status" => <StatusBadge status={thread.status}/>
    else => <RelativeTime class="muted" at={thread.active_at} is_past={true}/>
  }
}
