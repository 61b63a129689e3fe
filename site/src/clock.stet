// The calendar along the top of the page, and the buttons that set its pace.
import icons { Icon }
import ./pace { Pace }
import ./rounds { RoundsButton }
import ./rules/calendar { Weekday }
import ./scene/palette
import ./session
import ./timing

// The one weekday whose roads and walks are shown, if the viewer has picked one.
pub var only_day: Weekday? = none

pub view WeekStrip() {
  live today = session.plain.weekday()

  <div class="week">
    <time>
      "Week {calendar.week_of(session.plain.day)}, {calendar.time_text(session.plain.minute)}"
    </time>
    for day in Weekday.all {
      <button
        class="plain"
        aria-label="{day.title}'s roads"
        data-tip="Show only {day.title}'s roads"
        aria-pressed={@only_day == day}
        aria-current={if day == @today { "date" } else { "false" }}
        on.click={@only_day = if @only_day == day { none } else { day }}
      >
        <DayChip day={day}/>
      </button>
    }
  </div>
}

// A weekday's name, marked with the color of its roads.
pub view DayChip(day: Weekday) {
  hex = palette.day_hex(day)

  <span class="day" style.--day="rgb({hex >> 16} {(hex >> 8) & 255} {hex & 255})">{day.short}</span>
}

pub view PaceButtons() {
  <div class="pace">
    <RoundsButton/>
    <div class="segmented" role="group" aria-label="Pace">
      for pace in Pace.all {
        <button
          aria-label={pace.title}
          data-tip={pace.title}
          aria-pressed={timing.pace == pace}
          on.click={timing.set_pace(pace)}
        >
          match pace {
            :paused => <Icon name={icons.pause}/>
            :stroll => <Icon name={icons.snail}/>
            :brisk => <Icon name={icons.play}/>
            :race => <Icon name={icons.fast_forward}/>
          }
        </button>
      }
    </div>
    <button disabled={timing.skip_month.running} on.click={timing.skip_month()}>
      "Skip 4 weeks"
    </button>
  </div>
}
