// The record of the bowl's earlier strips, at the foot of the slip.
import fields
import extra/data_table { Query }
import ./bench
import ./record { Strip }
import ./remove_line { RemoveButton }
import ./wording { finding_in_record }

// Strip numbers can roll over, so a line is known by its position.
data Line { position: Int, strip: Text, causes: Text, stamp: Text, melt: Text, done_next: Text }

Line is fields.Fields

fn line_for(position: Int, strip: Strip) -> Line {
  Line {
    position,
    strip: "Strip {strip.number}",
    causes: finding_in_record(strip.verdict),
    stamp: strip.verdict?.outlook.stamp else "—",
    melt: strip.melt?.label() else "—",
    done_next: strip.done_next.label(),
  }
}

pub view ThisBowl() {
  <section id="this-bowl" tabindex="-1">
    <h2 class="caption">"This bowl"</h2>
    if bench.was_record_lost {
      <p class="lost-record">"The earlier record is gone, along with any bad taste in it."</p>
    }
    if not bench.slip.record.is_empty() { <Lines/> }
  </section>
}

view Lines() {
  live lines = List.filled_by(bench.slip.record.size, at => line_for(at, bench.slip.record[at]))
  live columns = [
    data_table.column("strip", "Strip", sortable: false),
    data_table.column("causes", "Finding", sortable: false, cell_class: "wrap"),
    data_table.column("stamp", "Temper again?", sortable: false),
    data_table.column("melt", "Melt", sortable: false),
    data_table.column("done_next", "Remedy tried", sortable: false, cell_class: "wrap"),
    data_table.actions_column("Remove", width: 96),
  ]

  // One page holds every line, so that they're all printed.
  live query = Query { page_size: @lines.size }
  live table = data_table.table(@lines, line => "{line.position}", @columns, @query)

  <div class="record">
    <data_table.Table table={@table} label="This bowl">
      view cell(line, field) {
        if field != "actions" {
          "{@table.cell_text(line, field)}"
        } else if bench.slip.record.get(line.position) is some(strip) {
          <RemoveButton strip={strip}/>
        }
      }
    </data_table.Table>
  </div>
}
