// The dialog that adds a crane or edits one.
import calls
import editing { Draft }
import icons { Icon }
import ../rules/cranes { Crane, LiftsPerDay }
import ../rules/lifting { LiftingTable, Row, TableError }
import ../rules/units { Kilograms, Name, Price, Reach }
import ../state
import ./changes { attempt_in_form, form_error }
import ./form_dialog { FormDialog }
import ./words

data RowEntry { key id: Int, reach: Reach, capacity: Kilograms }

data Entry {
  name: Name,
  operator: Text = "",
  minimum_fee: Price,
  lift_price: Price,
  lifts_per_day: LiftsPerDay,
  rows: List<RowEntry>,
}

fn Entry.of(crane: Crane) -> Entry {
  rows = crane.lifting.rows.map(row => RowEntry {
    id: row.reach.units,
    reach: row.reach,
    capacity: row.capacity,
  })

  Entry {
    name: crane.name,
    operator: crane.operator,
    minimum_fee: crane.minimum_fee,
    lift_price: crane.lift_price,
    lifts_per_day: crane.lifts_per_day,
    rows,
  }
}

fn Entry.crane(self, id: Int, lifting: LiftingTable) -> Crane {
  Crane {
    id,
    name: @name,
    operator: @operator,
    lifting,
    minimum_fee: @minimum_fee,
    lift_price: @lift_price,
    lifts_per_day: @lifts_per_day,
  }
}

fn explain(error: TableError) -> Text {
  match error {
    :empty => "Add at least one row of the lifting table."
    :repeated(reach) => "The table has two rows for {words.metres(reach)}."
    :rises(reach) =>
      "The table lifts more at {words.metres(reach)} than it does closer in. Check that row."
  }
}

fn save(original: Crane?, entry: Entry) {
  if original is some(crane) and state.current.cranes.get(crane.id) != crane {
    fail form_error(:gone)
  }

  rows = entry.rows.map(row => Row { reach: row.reach, capacity: row.capacity })
  checked = LiftingTable(rows) catch error { fail calls.invalid(explain(error)) }
  attempt_in_form(board => {
    id = original?.id else board.new_id()
    board.save_crane(entry.crane(id, checked), state.today)
  }, remedy: "Change that booking first.")
}

fn remove(crane: Crane) {
  attempt_in_form(board => board.remove_crane(crane, state.today))
}

// The form is blank if there's no crane.
pub view CraneDialog(crane: Crane?, on.close) {
  <FormDialog
    title={if crane is none { "New crane" } else { "Edit crane" }}
    form_id="crane-form"
    on.close={on.close()}
  >
    <CraneForm crane={crane} on.close={on.close()}/>
  </FormDialog>
}

view CraneForm(crane: Crane?, on.close) {
  // allow(unchecked-edit): `save` refuses a crane that another tab has changed since this opened.
  var draft = Draft.of(crane.map(it => Entry.of(it)))

  <form
    id="crane-form"
    edits={edit @draft}
    key={crane?.id}
    on.submit={
      save(crane, form)
      on.close()
    }
  >
    <div class="field-pair">
      <label>"Name" <input value={edit @draft.name} autofocus/></label>
      <label>"Operator" <input value={edit @draft.operator}/></label>
      <label>"Minimum fee (€)" <input inputmode="decimal" value={edit @draft.minimum_fee}/></label>
      <label>
        "Price of each lift (€)" <input inputmode="decimal" value={edit @draft.lift_price}/>
      </label>
      <label>
        "Most lifts in a day" <input inputmode="numeric" value={edit @draft.lifts_per_day}/>
      </label>
    </div>
    <fieldset>
      <legend>"Lifting table, as the operator supplied it"</legend>
      for i, row in @draft.rows {
        <div class="table-entry">
          <div class="input">
            <input
              aria-label="Reach {i + 1}"
              placeholder="Reach"
              inputmode="decimal"
              value={edit @draft.rows[i].reach}
            />
            "m"
          </div>
          <div class="input">
            <input
              aria-label="Capacity {i + 1}"
              placeholder="Capacity"
              inputmode="numeric"
              value={edit @draft.rows[i].capacity}
            />
            "kg"
          </div>
          <button
            type="button"
            class="ghost icon"
            aria-label="Remove row {i + 1}"
            on.click={_ = @draft.rows.remove(i)}
          >
            <Icon name={icons.x}/>
          </button>
        </div>
      }
      <div>
        <button type="button" on.click={@draft.rows.add().id.set(Random.below(1 << 50))}>
          "Add a row"
        </button>
      </div>
    </fieldset>
    <footer>
      if crane is some(shown) {
        <button
          type="button"
          class="ghost apart"
          on.click={
            remove(shown)
            on.close()
          }
        >
          "Delete"
        </button>
      }
      <button type="button" on.click={on.close()}>"Cancel"</button>
      <button class="primary">"Save crane"</button>
    </footer>
  </form>
}
