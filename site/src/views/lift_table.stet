// A booking's lifts, as a table and as a message for the operator.
import fields
import extra/data_table
import ../rules/bookings { Booking }
import ../rules/lift_list { Lift, lift_list, old_tanks }
import ../state
import ./changes { attempt }
import ./job_card { NoHotWater }
import ./shares_table { whole_day }
import ./words

data Line {
  id: Int,
  title: Text,
  customer: Text,
  notes: Text,
  has_hot_water: Bool,
  load: Text,
  old_tank: Text?,
  limit: Text,
  spare: Text,
}

Line is fields.Fields

fn Line.of(number: Int, lift: Lift) -> Line {
  job = lift.job
  Line {
    id: job.id,
    title: "{number}. {job.customer}, {job.town.label}",
    customer: job.customer,
    notes: job.site_notes,
    has_hot_water: job.has_hot_water,
    load: words.load(job),
    old_tank: words.old_tank(job),
    limit: "{words.kilograms(lift.row.capacity)} at {words.metres(lift.row.reach)}",
    spare: words.kilograms(lift.row.capacity - job.heaviest()),
  }
}

fn lines_of(booking: Booking) -> List<Line> {
  lifts = lift_list(booking.group)
  List.filled_by(lifts.size, i => Line.of(i + 1, lifts[i]))
}

pub fn operator_message(booking: Booking) -> Text {
  var message = "{booking.group.crane.name}, {words.long_day(booking.day)}\n"
  for line in lines_of(booking) {
    old_tank = line.old_tank.map(it => "{it}. ") else ""
    message.add("{line.title}: {line.load} (table: {line.limit}). {old_tank}{line.notes}".trim())
    message.add("\n")
  }

  if old_tanks(booking.group) is some(total) { message.add("{words.take_away(total)}\n") }
  message + "Please confirm that you can do these lifts."
}

fn set_installed(id: Int, is_installed: Bool) {
  attempt(board => if is_installed {
    board.install(id, state.today)
  } else {
    board.uninstall(id, state.today)
  })
}

pub view LiftTable(booking: Booking) {
  live columns = [
    data_table.column("title", "Lift", sortable: false, cell_class: "wrap"),
    data_table.column("load", "Tank", sortable: false),
    data_table.column("limit", "Table allows", sortable: false),
    data_table.column("spare", "To spare", sortable: false),
    data_table.column("installed", "Installed", has_data: false),
  ]
  live table = data_table.table(lines_of(booking), line => "{line.id}", @columns, whole_day)

  <data_table.Table table={@table} label="Lifts" class="lifts">
    view cell(line, field) {
      match field {
        "title" => <div class="two-lines">
          <span>
            <strong>{line.title}</strong> if not line.has_hot_water { " " <NoHotWater/> }
          </span>
          if line.old_tank is some(old_tank) { <span class="old-tank">{old_tank}</span> }
          <small class="muted">{line.notes}</small>
        </div>
        "installed" => <Progress line={line} is_installed={booking.installed_ids.has(line.id)}/>
        else => <span class="figure">{@table.cell_text(line, field)}</span>
      }
    }
  </data_table.Table>
  if old_tanks(booking.group) is some(total) {
    <p class="take-away">{words.take_away(total)}</p>
  }
}

view Progress(line: Line, is_installed: Bool) {
  <div class="row">
    <input
      type="checkbox"
      aria-label="{line.customer} is installed"
      checked={is_installed}
      on.change={set_installed(line.id, checked)}
    />
    if not is_installed {
      <button
        class="ghost small end screen-only"
        aria-label="Take off {line.customer}"
        data-tip="Send the job back to Ready"
        on.click={attempt(board => board.unbook(line.id, state.today))}
      >
        "Take off"
      </button>
    }
  </div>
}
