// One person's day on the road: out along a route, a stay at its end, and perhaps back again.
import json { Json }
import ./calendar { bedtime, hour, tick_minutes }
import ./grid { Cell }
import ./route { Route }

pub type Stage = waiting | outbound | stopped | homeward | home

pub data Step { from: Cell, to: Cell, began: Int, ends: Int }

// `at` and `last` are positions in the route: the cell that the walker is in or is stepping into,
// and the one where they will stop. Nothing changes before the minute `due`. Someone with no
// `turns_back` time spends the night where they stop.
pub type Journey {
  pub readonly route: Route,
  pub readonly stage: Stage,
  pub readonly turns_back: Int?,
  at: Size = 0,
  last: Size,
  due: Int,
}
  claim @at <= @last <= @route.paces.size and @due >= 0
  claim match @stage {
    :waiting => @at == 0
    :outbound => @at > 0
    :stopped => @at == @last
    :homeward => @at < @last and @turns_back is not none
    :home => @at == 0 and (@route.paces.is_empty() or @turns_back is not none)
  }
  // There's always time to get there with an hour to spare, and to get back before bedtime.
  claim if @stage is :waiting | :outbound {
    @due + @route.paces[@at..].sum() + hour <= (@turns_back else bedtime)
      and if @turns_back is some(minute) { minute + @route.minutes() < bedtime }
  } else {
    @is_over() or @due + @route.paces[..@at].sum() < bedtime
  }
  // A place only comes to count as stood at while the walker is stopped in it.
  claim every method {
    every place: Cell {
      if @has_stood_at(place) {
        (old self).has_stood_at(place) or (@stage == :stopped and @place() == place)
      }
    }
  }

pub Journey is Json

pub fn Journey.new(route: Route, sets_out: Int, turns_back: Int?) -> Journey {
  proved require sets_out >= 0 and sets_out + route.minutes() + hour <= (turns_back else bedtime)
  proved require if turns_back is some(minute) { minute + route.minutes() < bedtime }
  claim result.stage == :waiting

  Journey { route, stage: :waiting, turns_back, last: route.paces.size, due: sets_out }
}

pub fn Journey.at_home(place: Cell) -> Journey {
  Journey {
    route: Route.nowhere(place),
    stage: :home,
    turns_back: none,
    last: 0,
    due: calendar.dawn,
  }
}

// Someone who is walking hasn't got there yet, and may be a whole cell away.
pub fn Journey.place(self) -> Cell { @route.cells[@at] }

// The cell that they're really in. A walker crosses into the next one halfway through a step.
pub fn Journey.whereabouts(self, minute: Int) -> Cell {
  step = @step() else return @place()
  if minute < step.ends - (step.ends - step.began) / 2 { step.from } else { step.to }
}

// Where the day is spent, which is short of the route's end if the walker broke off.
pub fn Journey.stopping_place(self) -> Cell { @route.cells[@last] }

pub fn Journey.way_out(self) -> [Cell] { @route.cells[..@last + 1] }

// All the walking that's planned, including any way back.
pub fn Journey.planned_minutes(self) -> Int {
  if @turns_back is none { @route.minutes() } else { 2 * @route.minutes() }
}

// The time of all the steps that have been begun. `advance` ties it to each change of place.
pub spec fn Journey.minutes_walked(self) -> Int {
  if @stage is :homeward | :home {
    @route.paces[..@last].sum() + @route.paces[@at..@last].sum()
  } else {
    @route.paces[..@at].sum()
  }
}

// Since being in this place with this many minutes walked, the walker has stayed there, or has
// taken one step of the route and had its time counted.
pub spec fn Journey.has_walked_from(self, place: Cell, minutes: Int) -> Bool {
  (@place() == place and @minutes_walked() == minutes)
    or @route.has_step(place, @place(), @minutes_walked() - minutes)
}

// Since the tick before this minute, any step that isn't due to end has gone on, and the walker has
// only changed place by beginning a step in that tick.
pub spec fn Journey.has_kept_time(self, before: Journey, minute: Int) -> Bool {
  if before.step() is some(step) and minute < step.ends { return @step() == step }
  match @step() {
    some(step) => minute - tick_minutes <= step.began <= minute
    none => @place() == before.place()
  }
}

pub spec fn Journey.has_stood_at(self, place: Cell) -> Bool {
  @stage is :stopped | :homeward | :home and @route.cells[@last] == place
}

// The walker is where they will spend the night.
pub spec fn Journey.is_over(self) -> Bool {
  @stage == :home or (@stage == :stopped and @turns_back is none)
}

// All that was due before this minute has been done.
pub spec fn Journey.is_on_time(self, minute: Int) -> Bool {
  claim if result and minute >= bedtime { @is_over() }

  @is_over() or @due >= minute
}

// Nothing has changed, except perhaps where the walker means to stop.
pub spec fn Journey.is_as_far_along(self, before: Journey) -> Bool {
  identical(@route, before.route)
    and @turns_back == before.turns_back
    and @stage == before.stage
    and @at == before.at
    and @due == before.due
    and (@last == before.last or @stage == :outbound)
}

pub fn Journey.is_abroad(self) -> Bool { @stage is :outbound | :stopped | :homeward }

// The step that's under way, if there is one.
pub fn Journey.step(self) -> Step? {
  (from, pace) = match @stage {
    :outbound => (@route.cells[@at - 1], @route.paces[@at - 1])
    :homeward => (@route.cells[@at + 1], @route.paces[@at])
    else => return none
  }

  Step { from, to: @place(), began: @due - pace, ends: @due }
}

// Gives up the rest of the way out, and stops where the present step ends.
pub fn Journey.break_off(edit self) {
  claim @is_as_far_along(old self)
  claim if @stage == :outbound { @stopping_place() == @place() } else { identical(self, old self) }

  if @stage == :outbound { @last = @at }
}

// Does whatever is due by this minute, and returns the step that it began, if any.
pub fn Journey.advance(edit self, minute: Int) -> Step? {
  claim grid.distance(old @place(), @place()) <= 1
  claim identical(@route, old @route) and @turns_back == old @turns_back

  // The walker only moves by a step of the route, and all of that step's time is counted.
  claim if result is some(step) {
    step.from == old @place()
      and step.to == @place()
      and @step() == step
      and @route.has_step(step.from, step.to, step.ends - step.began)
      and @minutes_walked() == old @minutes_walked() + step.ends - step.began
  } else {
    @place() == old @place() and @minutes_walked() == old @minutes_walked()
  }

  claim if old @is_on_time(minute - tick_minutes) {
    @is_on_time(minute) and @has_kept_time(old self, minute)
  }

  // No step is cut short, or dated earlier than it began.
  claim if old @step() is some(step) and minute < step.ends { identical(self, old self) }
  claim if result is some(step) and old @step() is some(earlier) { step.began == earlier.ends }
  claim if result is some(step) and old @is_on_time(minute - tick_minutes) {
    minute - tick_minutes <= step.began <= minute
  }

  if minute < @due { return none }
  match @stage {
    :waiting | :outbound => @go_on()
    :stopped | :homeward if @turns_back is not none => @go_back()
    else => {}
  }

  @step()
}

fn Journey.go_on(edit self) {
  proved require @stage is :waiting | :outbound

  if @at == @last {
    @stage = :stopped
    if @turns_back is some(minute) { @due = max(@due, minute) }
    return
  }

  @stage = :outbound
  @due += @route.paces[@at]
  @at += 1
}

fn Journey.go_back(edit self) {
  proved require @stage is :stopped | :homeward and @turns_back is not none

  if @at == 0 {
    @stage = :home
    return
  }

  @stage = :homeward
  @at -= 1
  @due += @route.paces[@at]
}
