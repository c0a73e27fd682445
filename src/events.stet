// What a player does in the game.
import time
import ./targets { Cents }

pub const ms_per_day = 86_400_000

pub type Action =
  | install
  | session_start
  | tutorial_step(Size)  // The first step is 0.
  | purchase(Cents)
  | session_end

pub data Event {
  player: u64,
  number: Size,  // This and `session` count from 1 for each player.
  session: Size,
  at: Moment,
  action: Action,
}

pub type Kind = install | session_start | tutorial_step | purchase | session_end

pub fn Action.kind(self) -> Kind {
  match self {
    :install => :install
    :session_start => :session_start
    :tutorial_step(_) => :tutorial_step
    :purchase(_) => :purchase
    :session_end => :session_end
  }
}

pub fn Action.cents(self) -> Cents {
  if self is :purchase(cents) { cents } else { 0 }
}

pub fn Action.step(self) -> Int? {
  if self is :tutorial_step(step) { step } else { none }
}

// A day is a UTC date, counted from the start of 1970.
pub fn day_of(moment: Moment) -> Int {
  claim result * 24h.ms() <= moment.ms() < (result + 1) * 24h.ms()

  moment.ms().floor_div(ms_per_day)
}

pub data PlayerDay { player: u64, day: Int }

pub fn Event.player_day(self) -> PlayerDay {
  claim result.player == @player and result.day == day_of(@at)

  PlayerDay { player: @player, day: day_of(@at) }
}

pub fn date_of(day: Int) -> time.Date { time.Date.from_day_number(day) }
