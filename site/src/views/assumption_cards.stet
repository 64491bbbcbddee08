// The assumptions that have been stated.
import icons { Icon }
import ../assumptions { Assumption, label }
import ../exhibits { Exhibit }
import ../incident { Id }
import ../state/commands
import ../state/store
import ./evidence { Quote }

pub view Assumptions() {
  <div class="opening">
    <p class="muted">
      "Say what you know that the logs don't show, such as that the machines ran NTP. Any order that "
      "depends on it is marked as only by assumption."
    </p>
    <button disabled={store.current.logs.is_empty()} on.click={commands.open_overlay(:assuming)}>
      <Icon name={icons.plus}/>"State an assumption"
    </button>
  </div>
  <ul tabindex="-1">
    for id, assumption in store.current.assumptions key id {
      <AssumptionCard id={id} assumption={assumption}/>
    }
  </ul>
}

// In a contradiction, `lines` are those whose order matters.
pub view AssumptionCard(id: Id, assumption: Assumption, lines: [Exhibit] = []) {
  name = label(id)

  <li class="assumption" class.withdrawn={assumption.is_withdrawn}>
    <p>
      <span class="label">{name}</span>
      <strong class="statement">{assumption.statement.in_words(store.current.logs)}</strong>
    </p>
    if not assumption.reason.is_blank() { <p class="reason">"Reason: {assumption.reason}"</p> }
    for exhibit in lines { <Quote exhibit={exhibit}/> }
    <div class="actions">
      if assumption.is_withdrawn { <span>"Withdrawn, and not counted."</span> }
      <button
        class="small"
        aria-label="Edit {name}"
        on.click={commands.open_overlay(:editing_assumption(id))}
      >
        "Edit"
      </button>
      verb = if assumption.is_withdrawn { "Restore" } else { "Withdraw" }
      <button
        class="small"
        aria-label="{verb} {name}"
        on.click={store.change(it => it.set_withdrawn(id, not assumption.is_withdrawn))}
      >
        {verb}
      </button>
      <button
        class="ghost icon small"
        aria-label="Delete {name}"
        on.click={store.change(it => it.remove_assumption(id))}
      >
        <Icon name={icons.trash_2}/>
      </button>
    </div>
  </li>
}
