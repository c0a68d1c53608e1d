// How figures and timer lines are written for the manager.
import ./plan { Timer }
import ./units { Meters }
import ./week { minutes_per_hour }

type Hundredths = Decimal(2)

pub fn liters_text(liters: Int) -> Text { "{liters.with_commas()} L" }
pub fn flow_text(flow: Int) -> Text { "{flow.with_commas()} L/h" }

pub fn duration_text(minutes: Int) -> Text {
  "{minutes / minutes_per_hour}h{(minutes % minutes_per_hour).zero_pad(2)}m"
}

// It's rounded down, so that a pressure that's just short never looks like enough.
pub fn pressure_text(meters: Meters) -> Text { "{Hundredths.units(meters.units.floor_div(10))} m" }

pub fn timer_text(timer: Timer) -> Text { "line {timer.line}: {timer.text}" }

expect pressure_text(14.999) == "14.99 m"
expect pressure_text(-0.001) == "-0.01 m"
