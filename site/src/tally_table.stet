// How close each question is to going up front, with a square for each thread that counts.
import extra/data_table
import ../../share/rule { threads_needed }
import ../../src/learning { Use }
import ../../src/tally { Tally, TallyRow, WatchedThread }

table use_label(use: Use) -> Str {
  :unused   => "didn't come up"
  :answered => "answered up front, not marked"
  :helped   => "answered up front, and helped"
  :asked    => "asked by staff"
}

pub view TallyTable(counted: Tally) {
  live columns = [
    data_table.column("wording", "Clarifying question", cell_class: "wrap"),
    data_table.column("strip", "Oldest to newest", has_data: false),
    data_table.column("times_needed", "Needed in"),
    data_table.column("standing", "Standing", has_data: false),
  ]
  live table = data_table.table(counted.rows, row => row.question_id, @columns)

  <data_table.Table
    table={@table}
    label="Questions in the latest threads"
    empty="No clarifying question has come up here lately."
  >
    view cell(row, field) {
      match field {
        "wording" => <strong>{row.wording}</strong>
        "strip" => <Strip threads={counted.threads} uses={row.uses}/>
        "times_needed" => <span class="needed">"{row.times_needed} of {row.uses.size}"</span>
        else => <Standing row={row}/>
      }
    }
  </data_table.Table>
  if @table.page_count > 1 { <data_table.Footer table={@table}/> }
  <ul class="legend">
    for use in Use.all.reversed() {
      <li><span class="swatch use-{use.name}"></span>{use_label(use)}</li>
    }
  </ul>
}

view Strip(threads: [WatchedThread], uses: [Use]) {
  <div class="strip">
    for i, thread in threads.reversed() {
      use = uses.get(threads.size - 1 - i) else continue
      label = "{thread.title}: {use_label(use)}"
      <a class="swatch use-{use.name}" href="/threads/{thread.id}" title={label}>
        <span class="sr-only">{label}</span>
      </a>
    }
  </div>
}

view Standing(row: TallyRow) {
  if row.is_up_front {
    <span class="standing badge primary">"Up front"</span>
  } else {
    <span class="standing muted">"{threads_needed - row.times_needed} more to go"</span>
  }
}
