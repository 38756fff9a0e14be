// What a researcher chooses for a proposal: its two settings, and whom to strike out.
import widgets/menus
import ../../src/pairs { Named }
import ../../src/planning { ProposedPair, Settings }
import ./layout { Field }
import ./names { Addresses, Names, labels_of, spoken }

// One person, or a pair if there's a partner.
pub data Struck { person: Named, partner: Named? = none }

fn Struck.people(self) -> List<Named> { [some(@person), @partner].filter_map(it => it) }

// The server's Settings have only ids, and these keep the names to show.
pub data Choices {
  minimum: Int = Settings {}.minimum,
  first_timers_only: Bool = Settings {}.first_timers_only,
  struck: List<Struck> = [],
}

pub fn Choices.settings(self) -> Settings {
  Settings {
    minimum: @minimum,
    first_timers_only: @first_timers_only,
    struck_people: @struck.filter(it => it.partner is none).map(it => it.person.id),
    struck_pairs: @struck.filter_map(it => (it.person.id, (try it.partner).id)),
  }
}

pub fn Choices.strike(edit self, struck: Struck) {
  if not @struck.has(struck) { @struck.push(struck) }
}

pub view ChoiceFields(edit choices: Choices, addresses: Addresses) {
  <div class="settings">
    <Field label="Minimum differences" type="number" min="1" value={edit @choices.minimum}/>
    <label>
      <input type="checkbox" role="switch" checked={edit @choices.first_timers_only}/>
      "First-timers only"
    </label>
  </div>
  if not @choices.struck.is_empty() {
    <StruckOut struck={edit @choices.struck} addresses={addresses}/>
  }
}

view StruckOut(edit struck: List<Struck>, addresses: Addresses) {
  <ul class="list" aria-label="Struck out">
    for it in @struck key (it.person.id, it.partner?.id else "") {
      labels = labels_of(it.people(), addresses)
      <li class="struck">
        <del><Names labels={labels}/></del>
        <button
          class="ghost small end"
          aria-label="Undo striking out {spoken(labels)}"
          on.click={@struck.retain(other => other != it)}
        >
          "Undo"
        </button>
      </li>
    }
  </ul>
}

pub view StrikeMenu(pair: ProposedPair, addresses: Addresses, on.strike: Struck) {
  live both = Struck { person: pair.first, partner: pair.second }

  <menus.Menu class="small" aria-label="Strike out {spoken(labels_of(@both.people(), addresses))}">
    view label() { "Strike out" }
    <menus.MenuItem on.click={on.strike(@both)}>"Just this pair"</menus.MenuItem>
    for person in [pair.first, pair.second] key person.id {
      <menus.MenuItem on.click={on.strike(Struck { person })}>
        <span><Names labels={labels_of([person], addresses)}/></span>
      </menus.MenuItem>
    }
  </menus.Menu>
}
