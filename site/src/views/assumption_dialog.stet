// The form for stating an assumption, or for changing one.
import unicode
import widgets/combobox { Option }
import widgets/dialog
import ../assumption_form { Form, Kind }
import ../assumptions { label }
import ../incident { Id }
import ../state/store

// `editing` is none for a new assumption.
pub view AssumptionDialog(editing: Id? = none, on.close) {
  var form = first_form(editing)
  var reason = if editing is some(id) {
    store.current.assumptions.get(id)?.reason else ""
  } else {
    ""
  }

  var problem: Text? = none

  // If another tab deletes the assumption, what's been typed becomes a new one.
  var handle = store.handle_to(:assumption, editing)
  live target = store.id_of(@handle)

  fn save() {
    statement = @form.read(store.current.logs) catch refused {
      @problem = refused.reason
      return
    }

    trimmed = Text(unicode.trim(@reason))
    match @target {
      some(id) => store.change(it => it.restate(id, statement, trimmed))
      none => store.change(it => { it.assume(statement, trimmed) })
    }

    on.close()
  }

  heading = if @target is some(id) { "Edit {label(id)}" } else { "New assumption" }

  <dialog.AlertDialog class="assumption-dialog" aria-label={heading} on.close={on.close()}>
    <form on.submit={save()} on.input={@problem = none}>
      <h2>{heading}</h2>
      if @target != editing {
        <p class="alert" role="status">
          "Another tab deleted this assumption, so this will be a new one."
        </p>
      }
      <label>
        "Kind"
        <select class="kind" autofocus value={edit @form.kind}>
          for kind in Kind.all { <option value={kind.name}>{kind.title}</option> }
        </select>
      </label>
      match @form.kind {
        :close => <CloseFields form={edit @form}/>
        :ahead => <AheadFields form={edit @form}/>
        :in_order => <InOrderFields form={edit @form}/>
      }
      <label>
        "Reason (optional)"
        <input autocomplete="off" placeholder="How do you know?" value={edit @reason}/>
      </label>
      if @problem is some(problem) { <p class="alert danger" role="alert">{problem}</p> }
      <footer>
        <button type="button" on.click={on.close()}>"Cancel"</button>
        <button class="primary">"Save"</button>
      </footer>
    </form>
  </dialog.AlertDialog>
}

fn first_form(editing: Id?) -> Form {
  ids = store.current.logs.keys()
  first = ids.first() else 1
  blank = Form { log: first, other: ids.get(1) else first }
  assumption = store.current.assumptions.get(editing else return blank) else return blank
  blank.showing(assumption.statement)
}

view CloseFields(edit form: Form) {
  var search = ""
  live all = store.current.logs.map((id, log) => Option { value: "{id}", label: log.name })

  <div class="field">
    <label for="close-logs">"The clocks of these logs"</label>
    <combobox.MultiSelect
      id="close-logs"
      placeholder="Choose two or more"
      chosen={@form.logs.filter_map(id => @all.first_where(it => it.value == "{id}"))}
      options={@all.filter(it => unicode.lower(it.label).contains(unicode.lower(@search)))}
      on.search={@search = value}
      on.change={@form.logs = value.filter_map(it => Id.of(try it.value.to_int()))}
    />
  </div>
  <label>
    "Within" <input autocomplete="off" placeholder="such as 1 s" value={edit @form.within}/>
  </label>
  <Hint>"They were all this close to one another. Zero means the same clock."</Hint>
}

view AheadFields(edit form: Form) {
  <div class="pair">
    <label>"The clock of" <LogChoice class="log-choice" log={edit @form.log}/></label>
    <label>"Was ahead of" <LogChoice class="other-choice" log={edit @form.other}/></label>
    <label>
      "From" <input autocomplete="off" placeholder="such as -2 s" value={edit @form.least}/>
    </label>
    <label>
      "To" <input autocomplete="off" placeholder="such as 1.5 s" value={edit @form.most}/>
    </label>
  </div>
  <Hint>"Use a minus sign for behind. The two may be equal, as for a time zone."</Hint>
}

view InOrderFields(edit form: Form) {
  <label>"In the log of" <LogChoice class="log-choice" log={edit @form.log}/></label>
  <small class="muted">
    "Each highlighted line came strictly before the highlighted lines below it, including any that "
    "you highlight later. That makes no line a cause."
  </small>
}

view LogChoice(edit log: Id, ...select) {
  <select value={edit @log} ...>
    for id, it in store.current.logs key id { <option value={id}>{it.name}</option> }
  </select>
}

view Hint(children: view()) {
  <small class="muted">
    children()
    " Write lengths in ms, s, min or h. A time zone that a log's stamps give as Z, UTC or +01:00 is "
    "already allowed for. Any other, such as CET or UTC+8, is part of its clock's offset."
  </small>
}
