import widgets/toasts
import widgets/tooltips
import ./clock { PaceButtons, WeekStrip }
import ./gazette { Chronicle, MarketList }
import ./map { PlainMap }
import ./portrait { Portrait }
import ./session
import ./tools { Toolbar }

view Page() {
  <main class="light">
    <header>
      <h1>"Inventing Market Day"</h1>
      <WeekStrip/>
      <PaceButtons/>
    </header>
    <PlainMap/>
    <Toolbar/>
    <aside>
      if session.plain.find(session.followed) is some(someone) {
        <Portrait someone={someone} markets={session.plain.markets}/>
      }
      <MarketList/>
      <Chronicle/>
    </aside>
    <toasts.ToastList/>
    <tooltips.Tooltips/>
  </main>
}
