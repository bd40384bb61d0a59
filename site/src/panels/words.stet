// Figures and names as they're written on the page.
import ../sim/moments { Mistake }
import ../sim/ground { ticks_per_second }

pub fn clock_at(tick: Int) -> Text { clock(tick / ticks_per_second) }

pub fn clock(seconds: Int) -> Text { "{seconds / 60}:{(seconds % 60).zero_pad(2)}" }

// A mistake has the same color in the list and on the chart.
pub table mistake_class(mistake: Mistake) -> Literal {
  :jam(_)       => "jam"
  :turnback     => "turnback"
  :wrong_pen(_) => "wrong-pen"
  :over_limit   => "over-limit"
}

expect clock(0) == "0:00" and clock(65) == "1:05" and clock(1200) == "20:00"
