// The names in the panel, each of which leads to whoever or whatever it names.
import ./choosing
import ./rules/accounts { Party, Venue }
import ./rules/markets { Markets }
import ./rules/world { World }
import ./subject { Subject }

pub data Mention { name: Text, note: Text = "", opens: Subject? = none }

pub fn of_party(party: Party, world: World) -> Mention {
  subject: Subject = match party {
    :village(id) => :village(id)
    :peddler(id) => :person(id)
    :unrecorded => return Mention { name: party.name() }
  }

  if subject.place_in(world) is none { return Mention { name: party.name(), note: "gone" } }
  Mention { name: party.name(), opens: subject }
}

pub fn of_venue(venue: Venue, markets: Markets) -> Mention {
  name = venue.name(markets)
  match venue {
    :market(at) if not markets.all[at].is_listed() => Mention { name, note: "not listed" }
    :market(at) => Mention { name, opens: Subject.of(markets.all[at]) }
    :deserted(_) => Mention { name, note: "gone" }
    :wayside => Mention { name }
  }
}

pub view Name(mention: Mention) {
  if mention.opens is some(subject) {
    <button class="link" on.click={choosing.open_from_panel(subject)}>{mention.name}</button>
  } else if mention.note.is_empty() {
    {mention.name}
  } else {
    "{mention.name} ({mention.note})"
  }
}

// As in "Hob, Maud and Wat".
pub view Names(all: List<Mention>) {
  for at, mention in all key mention.name {
    if at > 0 {
      if at == all.size - 1 { " and " } else { ", " }
    }
    <Name mention={mention}/>
  }
}
