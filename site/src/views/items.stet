// Every item in the review, as a table.
import fields
import icons { Icon }
import extra/data_table { DataTable }
import ../place
import ../rules/review { Review }
import ../rules/summary { status_label }
import ./parts { EditButton, ItemBadge, Marked, shortfall }

data Line is fields.Fields { id: Text, kind: Text, wording: Text, follows: Text, status: Text }

fn lines(review: Review) -> List<Line> {
  review.trace.ids().filter_map(id => {
    item = try review.trace.item(id)
    Line {
      id,
      kind: item.kind.label,
      wording: item.wording,
      follows: item.follows.join(", "),
      status: status_label(review, id),
    }
  })
}

pub view ItemTable(review: Review) {
  live columns = [
    data_table.column("id", "ID"),
    data_table.column("kind", "Kind", filter: true),
    data_table.column("wording", "Wording", sortable: false, cell_class: "wrap"),
    data_table.column("follows", "Follows", cell_class: "wrap"),
    data_table.column("status", "Status", filter: true),
    data_table.actions_column("Actions", width: 88),
  ]
  live table = data_table.table(lines(review), line => line.id, @columns)
  live uncovered = review.uncovered_safeguards()

  <section class="panel items">
    <DataTable table={@table} label="Items">
      view buttons() {
        <button on.click={place.open(:new_item)}><Icon name={icons.plus}/>"Add an item"</button>
      }
      view cell(line, field) {
        match field {
          "id" => <b class="id">{line.id}</b>
          "wording" => <Marked wording={review.trace.wording(line.id)}/>
          "status" => {
            <ItemBadge review={review} id={line.id}/>
            if @uncovered.has(line.id) {
              " " <span class="badge needs_work">{shortfall(review.status(line.id))}</span>
            }
          }
          "actions" => <EditButton id={line.id}/>
          else => "{@table.cell_text(line, field)}"
        }
      }
    </DataTable>
  </section>
}
