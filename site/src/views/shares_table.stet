// What each job pays, beside what it would pay alone.
import fields
import extra/data_table
import ../rules/cranes { most_lifts_per_day }
import ../rules/groups { Share }
import ../rules/units { Euros }
import ./job_card { NoHotWater }
import ./words

// One page holds the most lifts that a crane can do in a day.
pub const whole_day = data_table.Query { page_size: most_lifts_per_day }

data Line {
  id: Int,
  customer: Text,
  detail: Text,
  has_hot_water: Bool,
  promised: Text,
  alone: Euros,
  share: Euros,
}

Line is fields.Fields

fn Line.of(share: Share) -> Line {
  job = share.job
  Line {
    id: job.id,
    customer: job.customer,
    detail: "{job.town.label} · {words.load(job)}",
    has_hot_water: job.has_hot_water,
    promised: words.short_day(job.promised),
    alone: share.alone,
    share: share.amount,
  }
}

pub view SharesTable(shares: [Share]) {
  live columns = [
    data_table.column("customer", "Job", sortable: false, cell_class: "wrap"),
    data_table.column("promised", "Promised by", sortable: false),
    data_table.column("alone", "Alone", sortable: false),
    data_table.column("share", "Share", sortable: false),
  ]
  live table =
    data_table.table(shares.map(share => Line.of(share)), line => "{line.id}", @columns, whole_day)

  <data_table.Table table={@table} label="Shares of the cost" class="shares">
    view cell(line, field) {
      match field {
        "customer" => <div class="two-lines">
          <span>
            <strong>{line.customer}</strong> if not line.has_hot_water { " " <NoHotWater/> }
          </span>
          <small class="muted">{line.detail}</small>
        </div>
        "promised" => "{line.promised}"
        "alone" => <span class="alone muted">{words.euros(line.alone)}</span>
        else => <b class="share">{words.euros(line.share)}</b>
      }
    }
  </data_table.Table>
}
