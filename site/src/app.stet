import widgets/shortcuts
import widgets/toasts
import widgets/tooltips
import ./cards { MarketCard, VillageCard }
import ./choosing
import ./clock { PaceButtons, WeekStrip }
import ./editing
import ./gazette { Chronicle, MarketList, Unserved }
import ./map { PlainMap }
import ./portrait { Portrait }
import ./rounds { RoundsCaption }
import ./session
import ./tools { Toolbar }

fn press_key(event: KeyEvent) {
  if event.key == "Escape" { choosing.close() }
  if shortcuts.keys_of(event) == "mod+z" {
    event.prevent_default()

    // There's no Redo, so keys that are held too long mustn't take back ten edits.
    if not event.repeat { editing.undo() }
  }
}

view Page() {
  <main class="light" on.keydown={press_key(event)}>
    <header>
      <h1>"Inventing Market Day"</h1>
      <WeekStrip/>
      <PaceButtons/>
    </header>
    <PlainMap/>
    <Toolbar/>
    <aside id="panel">
      if rounds.shows_rounds { <RoundsCaption/> }
      if choosing.chosen is some(:person(id)) and session.plain.find(id) is some(someone) {
        <Portrait
          someone={someone}
          errand={session.plain.todays_errand(someone)}
          markets={session.plain.markets}
        />
      }
      if choosing.chosen?.market_in(session.plain) is some(market) {
        <MarketCard key={market.name} market={market}/>
      }
      if choosing.chosen is some(:village(id))
          and session.plain.register.find(id) is some(village) {
        <VillageCard key={id} village={village}/>
      }
      <MarketList/>
      <Unserved/>
      <Chronicle/>
    </aside>
    <toasts.ToastList/>
    <tooltips.Tooltips/>
  </main>
}
