// The links that have been made, each with both of its lines.
import icons { Icon }
import ../exhibits { Exhibit, label, position_of }
import ../incident { Id }
import ../report
import ../rules/contradictions { Contradiction }
import ../state/findings
import ../state/store
import ./assumption_cards { AssumptionCard }
import ./evidence { Quote }

pub view Links() {
  if store.current.links.all.is_empty() {
    <p class="empty">
      "There are no links yet. Select a line, choose “Led to…”, and click a line that must have "
      "come after it."
    </p>
  }
  <ul class="links" tabindex="-1">
    for i, link in store.current.links.all key i {
      <LinkCard
        cause={findings.evidence[position_of(findings.evidence, link.cause)]}
        effect={findings.evidence[position_of(findings.evidence, link.effect)]}
        is_withdrawn={link.is_withdrawn}
      />
    }
  </ul>
}

view LinkCard(cause: Exhibit, effect: Exhibit, is_withdrawn: Bool = false) {
  name = "{label(cause.id)} → {label(effect.id)}"

  <li class="link-card" class.withdrawn={is_withdrawn}>
    <Quote exhibit={cause}/>
    <div class="joint">
      <Icon name={icons.arrow_down}/>
      if is_withdrawn {
        <span>"Withdrawn, and not counted."</span>
      } else {
        <strong>"led to"</strong>
        <span class="meaning">{report.meaning(cause, effect)}</span>
      }
      if is_withdrawn {
        <button
          class="small"
          aria-label="Restore {name}"
          on.click={store.change(it => it.link(cause.id, effect.id))}
        >
          "Restore"
        </button>
      } else {
        <button
          class="small"
          aria-label="Withdraw {name}"
          data-tip="Stop counting this link, but keep it on record"
          on.click={store.change(it => it.withdraw(cause.id, effect.id))}
        >
          "Withdraw"
        </button>
      }
      <button
        class="ghost icon small"
        aria-label="Delete {name}"
        on.click={store.change(it => it.unlink(cause.id, effect.id))}
      >
        <Icon name={icons.trash_2}/>
      </button>
    </div>
    <Quote exhibit={effect}/>
  </li>
}

pub view Contradictions(found: [Contradiction]) {
  for i, contradiction in found key i {
    <section class="contradiction">
      <div role="alert">
        <h2>
          <Icon name={icons.triangle_alert}/>
          if found.size == 1 { "Contradiction" } else { "Contradiction {i + 1} of {found.size}" }
        </h2>
        <p>{report.diagnosis(contradiction)}</p>
      </div>
      <ul class="links">
        for link in contradiction.links key (link.cause, link.effect) {
          <LinkCard cause={findings.evidence[link.cause]} effect={findings.evidence[link.effect]}/>
        }
        for belief in contradiction.assumed {
          <AssumptionCard
            id={Id(belief.id)}
            assumption={store.current.assumptions[Id(belief.id)]}
            lines={contradiction.lines_of(belief).map(event => findings.evidence[event])}
          />
        }
      </ul>
    </section>
  }
  <p class="muted advice">
    if found.all(it => it.assumed.is_empty()) {
      "Any timeline would break one of your links, so none is shown. Withdraw the link "
    } else {
      "Any timeline would break one of these, so none is shown. Withdraw the one "
    }
    "that you trust least. The export will say that you did."
  </p>
}
