// Every verdict that was given, with those that have lapsed, as a table.
import fields
import locale
import extra/data_table
import ../rules/questions { Ruling }
import ../rules/record { entries }
import ../rules/review { Review }
import ./parts { RulingBadge, arrow }

data Line is fields.Fields {
  number: Int,
  link: Text,
  ruling: Ruling,
  reason: Text,
  at: Moment,
  standing: Text,
  has_lapsed: Bool,
}

fn lines(review: Review) -> List<Line> {
  var all = List<Line>()
  for number, entry in entries(review) {
    verdict = entry.verdict
    all.push(Line {
      number,
      link: arrow(verdict.question.link),
      ruling: verdict.ruling,
      reason: verdict.reason,
      at: verdict.at,
      standing: entry.standing(),
      has_lapsed: entry.lapse is not none,
    })
  }

  all
}

pub view History(review: Review) {
  live columns = [
    data_table.column("link", "Link", width: 150, cell_class: "wrap"),
    data_table.column("ruling", "Verdict", width: 110),
    data_table.column("reason", "Reason", sortable: false, cell_class: "wrap"),
    data_table.column("at", "When", width: 170),
    data_table.column("standing", "Standing", width: 130, cell_class: "wrap"),
  ]
  live table = data_table.table(lines(review), line => "{line.number}", @columns, is_paged: false)

  <data_table.Table
    table={@table}
    label="Verdicts"
    empty="No link has been judged yet."
    class="history"
  >
    view cell(line, field) {
      match field {
        "link" => <b>{line.link}</b>
        "ruling" => <RulingBadge ruling={line.ruling} class.lapsed={line.has_lapsed}/>
        "at" => <span class="muted">{locale.date_time(line.at)}</span>
        else => "{@table.cell_text(line, field)}"
      }
    }
  </data_table.Table>
}
