// The dialog that closes some days, or marks a crane busy on them.
import time { Date }
import ../state
import ./changes { attempt_in_form }
import ./form_dialog { FormDialog }

// What the form begins with. With no crane, it's the fitter who is closed.
pub data Start { crane_id: Int?, day: Date }

fn save(crane_id: Int?, first: Date, last: Date, note: Str) {
  attempt_in_form(board => match crane_id {
    some(id) => board.mark_busy(id, first, last)
    none => board.close_days(first, last, note)
  })
}

// `on.save` is given the first day that was marked.
pub view DiaryDialog(start: Start, on.save: Date, on.close) {
  var crane_id = start.crane_id

  fn submit(first: Date, last: Date?, note: Text) {
    save(@crane_id, first, last else first, note)
    on.save(first)
  }

  <FormDialog title="Add to the diary" form_id="diary-form" on.close={on.close()}>
    // allow(unchecked-edit): The form only adds to the diary, and holds none of its saved values.
    <form id="diary-form" on.submit={submit(form)}>
      <label>
        "What"
        <select value={edit @crane_id}>
          <option value="">"I'm closed"</option>
          for crane in state.current.fleet() {
            <option value="{crane.id}">"{crane.name} is busy"</option>
          }
        </select>
      </label>
      <div class="field-pair">
        <label>"First day" <input name="first" type="date" value={start.day}/></label>
        <label>
          "Last day"
          <input name="last" type="date" aria-label="Last day"/>
          <small>"Leave it blank for one day."</small>
        </label>
      </div>
      <label hidden={@crane_id is not none}>"Note, if you like" <input name="note"/></label>
      <footer>
        <button type="button" on.click={on.close()}>"Cancel"</button>
        <button class="primary">"Save to the diary"</button>
      </footer>
    </form>
  </FormDialog>
}
