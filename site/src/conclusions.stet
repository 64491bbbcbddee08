// Goes from an incident to all that's shown of it in one call, so that the page's rules can be
// claimed from end to end, in terms of highlights and links. The page takes the same steps one at a
// time, and state/findings.stet tests that it gets the same answers.
import ./exhibits { Exhibit }
import ./incident { Id, Incident, MarkLink }
import ./machines { Machine }
import ./report { Entry, Report }
import ./rules/beliefs { Belief }
import ./rules/bounds { Scenario }
import ./rules/clocks { Clocks, Link }
import ./rules/contradictions { Outcome }
import ./rules/range { is_in }

pub data Conclusions {
  all_machines: List<Machine>,
  evidence: List<Exhibit>,
  outcome: Outcome,
  // The report in the page's own order, and as it's shown, with any steps arranged by hand.
  in_own_order: Report?,
  shown: Report?,
}

pub fn draw(outage: Incident) -> Conclusions {
  spec count = outage.logs.size
  spec evidence = result.evidence

  // Each highlight is evidence, with its own line and its own log's clock.
  claim evidence.size == outage.marks.size and every id, mark in outage.marks {
    any exhibit in evidence {
      exhibit.id == id
        and outage.logs.keys().get(exhibit.clock) == mark.log
        and outage.logs[mark.log].lines.get(mark.line) == exhibit.quote
        and result.all_machines.get(exhibit.clock)?.log.lines.get(mark.line)?.reading
          == exhibit.reading
    }
  }

  // There's a timeline exactly when some offsets satisfy all the links and assumptions that stand.
  claim (result.outcome is :consistent(_, _))
    == any scenario: Scenario { believes(outage, evidence, scenario) }
  claim (result.shown is not none) == (result.outcome is :consistent(_, _) and count > 0)

  claim if result.shown is some(found) { report.lists_each(found.entries, evidence) }
  claim if result.shown is some(found) { keeps_causes(outage, found.entries) }
  claim if result.shown is some(found) { reads_forward(outage, evidence, found.entries) }
  claim if result.shown is some(found) { admits_doubts(outage, evidence, found.entries) }
  claim if result.shown is some(found) { tells_belief_apart(outage, evidence, found.entries) }
  claim if result.shown is some(found) { covers_all(outage, evidence, found) }

  // Arranging only changes the order within the steps that say so. With no arrangement, none does.
  claim if result.shown is some(found) {
    result.in_own_order is some(own)
      and found.only_reorders(own)
      and (found.by_hand.is_empty() or not outage.arrangements.is_empty())
  }

  // It names just the assumptions that stand.
  claim if result.shown is some(found) {
    every id: Id {
      found.rests_on.has(id) == (outage.assumptions.get(id)?.is_withdrawn == false)
    }
  }

  // If none stands, the links alone give every answer.
  claim if outage.assumptions.all((_, it) => it.is_withdrawn)
      and result.outcome is :consistent(known, believed) {
    believed == known
  }

  // Times are by the clock that was chosen, or else by the first.
  claim if result.shown is some(found) {
    if outage.logs.has(outage.reference) {
      outage.logs.keys().get(found.reference) == outage.reference
    } else {
      found.reference == 0
    }
  }

  // If no offsets satisfy them, there's at least one contradiction. Each is made of links and
  // assumptions that stand and can't all hold. None of them is innocent, and nor is any line.
  claim if result.outcome is :contradictory(found) {
    found.size > 0 and every it in found {
      it.links.all(link => is_marked(outage, evidence[link.cause], evidence[link.effect]))
        and it.assumed.all(belief => stands_for(belief, outage, evidence))
        and contradictions.is_contradiction(count, exhibits.events_of(evidence), it)
    }
  }

  // If the links alone can't be satisfied, that's all that's shown.
  claim if not any scenario: Scenario { allows(outage, evidence, scenario) } {
    result.outcome is :contradictory(found)
      and every it in found { it.assumed.is_empty() and it.lines.is_empty() }
  }

  // Nor does the report say less than follows: its steps are the smallest, and its times exact.
  claim if result.outcome is :consistent(_, believed) and result.in_own_order is some(found) {
    is_given(believed, outage, evidence)
      and are_stated(believed.assumed, outage, evidence)
      and report.is_timeline(found.entries, believed, evidence, found.reference)
  }

  // Every other machine has its offset, and that's exact too.
  claim if result.outcome is :consistent(_, believed) and result.shown is some(found) {
    machines.reference(result.all_machines, outage.reference) is some(base)
      and report.are_offsets(
        found.offsets,
        believed,
        result.all_machines.filter(it => it.id != base.id),
        found.reference,
      )
  }

  all_machines = machines.read_all(outage.logs, outage.created)
  gathered = exhibits.gather(all_machines, outage.marks)
  links = exhibits.links_of(gathered, outage.links.all)
  by_links = contradictions.weigh_links(all_machines.size, exhibits.events_of(gathered), links)
  assumed = exhibits.beliefs_of(outage.logs.keys(), gathered, outage.assumptions)
  outcome = contradictions.weigh_assumptions(by_links, assumed)
  reference = machines.reference(all_machines, outage.reference)
  in_own_order = report.in_own_order(outcome, gathered, all_machines, reference)
  shown = report.arranged(in_own_order, outcome, outage.arrangements)
  proof same_beliefs(outage, gathered, assumed)
  proof if by_links is :consistent(known, _) { same_scenarios(outage, gathered, known) }
  proof if outcome is :consistent(known, believed)
      and shown is some(found)
      and in_own_order is some(own) {
    report.still_agrees(found.entries, own.entries, believed, gathered)
    report_is_faithful(outage, gathered, believed, found.entries)
    marks_are_faithful(outage, gathered, known, believed, found.entries)
    ranges_are_faithful(outage, gathered, believed, found, own.entries)
  }

  Conclusions { all_machines, evidence: gathered, outcome, in_own_order, shown }
}

// An effect never appears before its marked cause, and it names just the causes that it has.
pub spec fn keeps_causes(outage: Incident, entries: [Entry]) -> Bool {
  every i, first in entries {
    every j, then in entries {
      is_cause = is_marked(outage, first.exhibit, then.exhibit)
      then.causes.has(first.exhibit.id) == is_cause and (i < j or not is_cause)
    }
  }
}

// However the steps are arranged, no event is below one that it has to have come before.
pub spec fn reads_forward(outage: Incident, evidence: [Exhibit], entries: [Entry]) -> Bool {
  every i, first in entries {
    every j, then in entries {
      i >= j or not is_believed_before(outage, evidence, then.exhibit, first.exhibit)
    }
  }
}

// Two events are said to be unordered, and share a step, unless every scenario that the links and
// the assumptions allow has them as listed.
pub spec fn admits_doubts(outage: Incident, evidence: [Exhibit], entries: [Entry]) -> Bool {
  every i, first in entries {
    every j, then in entries {
      is_certain = is_believed_before(outage, evidence, first.exhibit, then.exhibit)
      if i < j {
        first.unordered.has(then.exhibit.id) != is_certain
          and then.unordered.has(first.exhibit.id) != is_certain
          and (first.step == then.step or is_certain)
      }
    }
  }
}

// An order is known exactly when the links alone settle it, and any other that's given is marked.
pub spec fn tells_belief_apart(outage: Incident, evidence: [Exhibit], entries: [Entry]) -> Bool {
  every i, first in entries {
    every j, then in entries {
      is_known = is_always_before(outage, evidence, first.exhibit, then.exhibit)
      is_assumed =
        not is_known and is_believed_before(outage, evidence, first.exhibit, then.exhibit)
      if i < j {
        first.assumed.has(then.exhibit.id) == is_assumed
          and then.assumed.has(first.exhibit.id) == is_assumed
          and is_known
            == not (first.assumed.has(then.exhibit.id) or first.unordered.has(then.exhibit.id))
      }
    }
  }
}

// If the links and the assumptions are right, the true times and offsets are in the ranges given.
pub spec fn covers_all(outage: Incident, evidence: [Exhibit], found: Report) -> Bool {
  every scenario: Scenario {
    if believes(outage, evidence, scenario) {
      scenario.times.get(found.reference) is some(zero)
        and found.entries.all(it => is_in(time(outage, scenario, it.exhibit) - zero, it.time))
        and found.offsets.all(
          it => scenario.times.get(it.clock) is some(own) and is_in(zero - own, it.range)
        )
    }
  }
}

pub spec fn is_always_before(
  outage: Incident,
  evidence: [Exhibit],
  first: Exhibit,
  then: Exhibit,
) -> Bool {
  every scenario: Scenario {
    if allows(outage, evidence, scenario) {
      time(outage, scenario, first) < time(outage, scenario, then)
    }
  }
}

pub spec fn is_believed_before(
  outage: Incident,
  evidence: [Exhibit],
  first: Exhibit,
  then: Exhibit,
) -> Bool {
  every scenario: Scenario {
    if believes(outage, evidence, scenario) {
      time(outage, scenario, first) < time(outage, scenario, then)
    }
  }
}

pub spec fn is_marked(outage: Incident, cause: Exhibit, effect: Exhibit) -> Bool {
  outage.links.all.has(MarkLink { cause: cause.id, effect: effect.id, is_withdrawn: false })
}

// When a highlighted line was really written, in one scenario.
pub spec fn time(outage: Incident, scenario: Scenario, exhibit: Exhibit) -> Int {
  scenario.times.get(outage.logs.size + exhibit.position) else 0
}

// Whether things could have happened this way: with one offset for each clock, every line was
// written when its stamp says, and every cause that isn't withdrawn came before its effect.
pub spec fn allows(outage: Incident, evidence: [Exhibit], scenario: Scenario) -> Bool {
  scenario.times.size == outage.logs.size + evidence.size and every cause in evidence {
    cause.clock < outage.logs.size
      and is_in(time(outage, scenario, cause) - scenario.times[cause.clock], cause.reading)
      and every effect in evidence {
        if is_marked(outage, cause, effect) {
          time(outage, scenario, cause) < time(outage, scenario, effect)
        }
      }
  }
}

// Whether things could have happened this way, and every assumption that stands be true too.
pub spec fn believes(outage: Incident, evidence: [Exhibit], scenario: Scenario) -> Bool {
  allows(outage, evidence, scenario) and bears_out(outage, evidence, scenario)
}

spec fn bears_out(outage: Incident, evidence: [Exhibit], scenario: Scenario) -> Bool {
  every _, it in outage.assumptions {
    it.is_withdrawn or exhibits.is_true(it.statement, outage.logs.keys(), evidence, scenario.times)
  }
}

// The rest of this file carries the rules' claims over from positions to ids.

// The rules were given this incident's clocks, evidence and links.
spec fn is_given(known: Clocks, outage: Incident, evidence: [Exhibit]) -> Bool {
  exhibits.is_numbered(evidence)
    and known.count == outage.logs.size
    and known.events.size == evidence.size
    and every i, cause in evidence {
      known.events[i].clock == cause.clock
        and known.events[i].reading == cause.reading
        and every j, effect in evidence {
          known.links.has(Link { cause: i, effect: j }) == is_marked(outage, cause, effect)
        }
    }
}

spec fn stands_for(belief: Belief, outage: Incident, evidence: [Exhibit]) -> Bool {
  belief.id >= 1
    and outage.assumptions.get(belief.id) is some(it)
    and not it.is_withdrawn
    and exhibits.means(belief.rule, it.statement, outage.logs.keys(), evidence)
}

// They were given its assumptions that stand, and no others.
spec fn are_stated(assumed: [Belief], outage: Incident, evidence: [Exhibit]) -> Bool {
  assumed.all(belief => stands_for(belief, outage, evidence))
    and every id, it in outage.assumptions {
      it.is_withdrawn or assumed.any(belief => belief.id == id)
    }
}

proof fn same_scenarios(outage: Incident, evidence: [Exhibit], known: Clocks) {
  require is_given(known, outage, evidence)
  claim every scenario: Scenario {
    allows(outage, evidence, scenario)
      == contradictions.is_allowed(scenario, known.count, known.events, known.links)
  }
}

proof fn same_beliefs(outage: Incident, evidence: [Exhibit], assumed: [Belief]) {
  require are_stated(assumed, outage, evidence)
  claim every scenario: Scenario {
    if scenario.times.size == outage.logs.size + evidence.size {
      bears_out(outage, evidence, scenario) == beliefs.all_hold(scenario, outage.logs.size, assumed)
    }
  }
}

proof fn same_believed(outage: Incident, evidence: [Exhibit], believed: Clocks) {
  require is_given(believed, outage, evidence) and are_stated(believed.assumed, outage, evidence)
  claim every scenario: Scenario {
    believes(outage, evidence, scenario) == believed.allows(scenario)
  }

  // One half is about the stamps and the links.
  same_scenarios(outage, evidence, believed)

  // The other is about the assumptions.
  same_beliefs(outage, evidence, believed.assumed)
}

proof fn report_is_faithful(
  outage: Incident,
  evidence: [Exhibit],
  believed: Clocks,
  entries: [Entry],
) {
  require is_given(believed, outage, evidence) and are_stated(believed.assumed, outage, evidence)
  require report.agrees_with(entries, believed, evidence)
  claim keeps_causes(outage, entries)
  claim reads_forward(outage, evidence, entries)
  claim admits_doubts(outage, evidence, entries)

  same_believed(outage, evidence, believed)
}

proof fn marks_are_faithful(
  outage: Incident,
  evidence: [Exhibit],
  known: Clocks,
  believed: Clocks,
  entries: [Entry],
) {
  require is_given(known, outage, evidence) and known.assumed.is_empty()
  require is_given(believed, outage, evidence) and are_stated(believed.assumed, outage, evidence)
  require report.agrees_with(entries, believed, evidence)
  require every entry in entries { report.marks_assumed(entry, known, believed, evidence) }
  claim tells_belief_apart(outage, evidence, entries)

  same_scenarios(outage, evidence, known)
  same_believed(outage, evidence, believed)
}

proof fn ranges_are_faithful(
  outage: Incident,
  evidence: [Exhibit],
  believed: Clocks,
  found: Report,
  own: [Entry],
) {
  require is_given(believed, outage, evidence) and are_stated(believed.assumed, outage, evidence)
  require found.reference < believed.count
  require is_permutation(found.entries, own) and every entry in own {
    believed.spans(entry.time, found.reference, believed.count + entry.exhibit.position)
  }

  require every offset in found.offsets {
    believed.spans(offset.range, offset.clock, found.reference)
  }

  claim covers_all(outage, evidence, found)

  same_believed(outage, evidence, believed)
}
