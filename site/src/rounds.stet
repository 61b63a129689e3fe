// The button that shows the peddlers' rounds, and the panel's line on which of them are drawn.
import ./choosing
import ./clock
import ./rules/walks { Walk }
import ./scene/round
import ./session

pub var shows_rounds = false

pub view RoundsButton() {
  <button
    data-tip="Show where the peddlers walked last week"
    aria-pressed={@shows_rounds}
    on.click={@shows_rounds = not @shows_rounds}
  >
    "Rounds"
  </button>
}

fn describe(drawn: [Walk]) -> Text {
  if drawn.is_empty() { return "No walks to draw." }
  peddlers = Set.of(drawn.map(walk => walk.peddler)).size
  "{drawn.size.with_noun("walk", "walks")} by {peddlers.with_noun("peddler", "peddlers")}."
}

pub view RoundsCaption() {
  // These change far less often than the plain does.
  live today = session.plain.day
  live record = session.plain.walks
  live selection = round.selection(session.plain, choosing.chosen, clock.only_day)
  live summary = describe(@record.select(@selection, @today))
  live unrecorded = @record.days_unrecorded(@today)

  <section class="rounds">
    <p>
      <b>"Last {clock.only_day?.title else "week"}'s rounds"</b>
      if choosing.chosen is some(:market(name, _)) { " of those who sold at {name}" }
      ". {@summary}"
      if @unrecorded > 0 {
        " {@unrecorded.with_noun("day is", "days are")} not recorded."
      }
    </p>
  </section>
}
