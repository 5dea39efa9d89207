// Makes up a spectrum, separates it, and draws the background that was found. It has three sharp
// peaks, and a hump that's about as wide as a peak may be, on a decaying glow.

import backdrop { Separation, Stretch, Trace }
import random

const columns = 80
const rows = 16

fn bell(x: F64, center: F64, width: F64) -> F64 { (-0.5 * ((x - center) / width).powi(2)).exp() }

fn made_up_spectrum() -> Trace {
  var rng = random.new(1)
  shifts = List.filled_by(1601, at => 200.0 + F64(at))
  counts = shifts.map(x => {
    glow = 200.0 + 900.0 * (-x / 900.0).exp()
    sharp = 500.0 * bell(x, 520.0, 6.0) + 700.0 * bell(x, 800.0, 9.0) + 200.0 * bell(x, 950.0, 7.0)
    glow + sharp + 250.0 * bell(x, 1400.0, 80.0) + 5.0 * rng.normal()
  })

  Trace.new(shifts, counts)
}

// Draws the background as dots, and what stands above it as # or, if it's uncertain, as ?.
fn draw(trace: Trace, found: Separation) {
  top = trace.values.max() else return
  step = trace.values.size / columns
  for row in reverse 0..rows {
    level = top * (F64(row) + 0.5) / F64(rows)
    var line = ""
    for start in 0..columns * step by step {
      at = start + (trace.values[start..start + step].find_max_by(value => value) else 0)
      line.add(match found.labels[at] {
        _ if level <= found.background[at] => "."
        :region(number) if level <= trace.values[at] => if found.regions[number].is_uncertain {
          "?"
        } else {
          "#"
        }
        else => " "
      })
    }

    Console.print(line.trim_end())
  }
}

fn column(number: F64) -> Text { number.to_fixed(0).pad_start(10) }

fn main() {
  trace = made_up_spectrum()
  found = backdrop.separate(trace, :up, :fraction(0.1), [Stretch { from: 200.0, to: 400.0 }])
  draw(trace, found)

  Console.print("\nThe noise is {found.noise.to_fixed(1)}.\n")
  Console.print("      from        to smoothing   minimum      hull")
  for region in found.regions {
    areas = backdrop.Method.all.map(method => column(region.areas.under(method))).join("")
    flag = if region.is_uncertain { "  uncertain" } else { "" }
    Console.print("{column(region.from)}{column(region.to)}{areas}{flag}")
  }
}
