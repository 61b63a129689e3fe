// What the person who is being followed carries, where they're going, and what they remember.
import ./choosing
import ./clock { DayChip }
import ./rules/calendar { Weekday }
import ./rules/grid { Cell }
import ./rules/markets { Markets, outskirts }
import ./rules/memory { Source }
import ./rules/names
import ./rules/person { Errand, Person }
import ./sending { Sending }

fn place_name(markets: Markets, place: Cell) -> Text {
  if markets.find_near(place, outskirts) is some(at) {
    markets.all[at].name
  } else {
    "a nameless spot"
  }
}

table how_known(source: Source) -> Text {
  :visit        => "been there"
  :news(teller) => "told by {names.of_person(teller)}"
}

fn describe(errand: Errand?, place: Cell, markets: Markets) -> Text {
  plan = errand else return "Hasn't set out yet."
  match plan {
    :rest => "Not out today."
    :ramble => "Wandering, in the hope of meeting someone."
    :follow(note) =>
      "Set out for {place_name(markets, note.place)}, known for its {note.day.title}s."
    :sent(note) => "Set out for {place_name(markets, note.place)}, as you asked."
    :stay => "Spending the day at {place_name(markets, place)}, as you asked."
  }
}

expect how_known(:news(1)) == "told by Hob Lark"

pub view Portrait(someone: Person, errand: Errand?, markets: Markets) {
  <section id="chosen" class="portrait" tabindex="-1" aria-labelledby="chosen-title">
    <h2 id="chosen-title">"{names.of_person(someone.id)}, {someone.role.name}"</h2>
    <p>"Carries {someone.goods.eggs.with_noun("egg", "eggs")} and {someone.goods.cloth} cloth."</p>
    <p>{describe(errand, someone.place(), markets)}</p>
    if someone.role == :peddler { <Sending key={someone.id} someone={someone}/> }
    <ol aria-label="The best place they know for each day">
      for day in Weekday.all {
        note = someone.memory.best_on(day) else continue
        <li>
          <DayChip day={day}/>
          <b>{place_name(markets, note.place)}</b>
          <small>{how_known(note.source)}</small>
        </li>
      }
    </ol>
    <button class="small" on.click={choosing.close()}>"Stop following"</button>
  </section>
}
