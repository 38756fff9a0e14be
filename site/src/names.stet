// How a researcher is shown people: by name, with the email address of anyone who has a namesake.
import ../../src/interviews { Summary }
import ../../src/pairs { Named }

// The namesakes' addresses, by id, as `Server.people.namesakes` gives them.
pub type Addresses = Map<Text, Text>

// The fields are private, so a screen can only make one and show it in the ways below.
pub type Label { name: Text, address: Text? }

pub fn Label.new(id: Text, name: Str, addresses: Addresses) -> Label {
  Label { name, address: addresses.get(id) }
}

pub fn Label.without_address(self) -> Label { Label { ..self, address: none } }

pub fn labels_of(people: [Named], addresses: Addresses) -> List<Label> {
  people.map(person => Label(person.id, person.name, addresses))
}

pub fn guest_labels(summary: Summary, addresses: Addresses) -> [Label; 2] {
  [
    Label(summary.first_id, summary.first.name, addresses),
    Label(summary.second_id, summary.second.name, addresses),
  ]
}

// One person, or a pair as in "Ann & Bo".
pub view Names(labels: [Label]) {
  for i, label in labels key i {
    if i > 0 { " & " }
    {label.name}
    if label.address is some(address) { " " <small class="address">{address}</small> }
  }
}

// What `Names` shows, as plain text for a screen reader.
pub fn spoken(labels: [Label]) -> Text {
  labels
    .map(it => if it.address is some(address) { "{it.name} {address}" } else { it.name })
    .join(" & ")
}
