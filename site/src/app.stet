import widgets/toasts
import widgets/tooltips
import ./clock { PaceButtons, WeekStrip }
import ./gazette { Chronicle, MarketList }
import ./map { PlainMap }
import ./tools { Toolbar }

view Page() {
  <main class="light">
    <header>
      <h1>"Inventing Market Day"</h1>
      <WeekStrip/>
      <PaceButtons/>
    </header>
    <PlainMap/>
    <Toolbar/>
    <aside>
      <MarketList/>
      <Chronicle/>
    </aside>
    <toasts.ToastList/>
    <tooltips.Tooltips/>
  </main>
}
