// The cranes that can be hired, with their fees and lifting tables.
import fields
import icons { Icon }
import extra/data_table
import ../rules/cranes { Crane }
import ../rules/jobs { Job }
import ../state
import ./crane_form { CraneDialog }
import ./load_chart { LoadChart, Scale }
import ./words { euros }

pub view CranesScreen() {
  var is_editing = false
  var edited: Crane? = none
  live jobs = state.job_cards.filter(card => card.stage != :installed).map(card => card.job)
  live scale = Scale.fitting(state.current.fleet(), @jobs)

  fn open(crane: Crane?) { (@is_editing, @edited) = (true, crane) }

  <title>"Cranes · Crane Day Board"</title>
  <header>
    <hgroup>
      <h1>"Cranes"</h1>
      <p>"A reach between two rows of a table is checked against the further one."</p>
    </hgroup>
    <button class="primary" on.click={open(none)}><Icon name={icons.plus}/>"New crane"</button>
  </header>
  if state.current.cranes.is_empty() {
    <p class="card empty">
      "There are no cranes yet. Ask your operator for a lifting table, and add it here."
    </p>
  }
  <div class="card-grid">
    for crane in state.current.fleet() {
      <CraneCard crane={crane} jobs={@jobs} scale={@scale} on.open={open(crane)}/>
    }
  </div>
  if @is_editing {
    <CraneDialog crane={@edited} on.close={@is_editing = false}/>
  }
}

view CraneCard(crane: Crane, jobs: [Job], scale: Scale, on.open) {
  <div class="card stack crane">
    <div class="row">
      <hgroup><h2>{crane.name}</h2><p>{crane.operator}</p></hgroup>
      <button class="end" aria-label="Edit {crane.name}" on.click={on.open()}>
        <Icon name={icons.pencil}/>"Edit"
      </button>
    </div>
    <p class="terms">
      "{euros(crane.lift_price)} a lift, with a minimum fee of {euros(crane.minimum_fee)}. Up to {crane.lifts_per_day} a day."
    </p>
    <LoadChart crane={crane} jobs={jobs} scale={scale}/>
    <small class="covers muted">
      "Each dot is an open job. This crane covers {jobs.count(job => crane.can_lift(job))} of {jobs.size}."
    </small>
    <Rows crane={crane}/>
  </div>
}

data Line { reach: Text, capacity: Text }

Line is fields.Fields

view Rows(crane: Crane) {
  live lines = crane.lifting.rows.map(row => Line {
    reach: words.metres(row.reach),
    capacity: words.kilograms(row.capacity),
  })

  live columns = [
    data_table.column("reach", "Out to", sortable: false),
    data_table.column("capacity", "Lifts", sortable: false, numeric: true),
  ]
  live table = data_table.table(@lines, line => line.reach, @columns, data_table.Query {
    page_size: @lines.size,
  })

  <data_table.Table table={@table} label="Lifting table of {crane.name}" cards={false}/>
}
