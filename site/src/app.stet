import widgets/tooltips
import ./clock { PaceButtons, WeekStrip }
import ./map { PlainMap }

view Page() {
  <main class="light">
    <header>
      <h1>"Inventing Market Day"</h1>
      <WeekStrip/>
      <PaceButtons/>
    </header>
    <PlainMap/>
    <tooltips.Tooltips/>
  </main>
}
