// Makes up a dairy, with illness, pen drops and missed readings, to try the sheet on.
import random { Rng }
import time { DayNumber }
import ./lactations { Calving, age_group }

pub const last_date: DayNumber = 20_818  // 2026-12-31

const cows_per_pen = 50
const days_milked = 320
const days_between_calvings = 380
const hospital = "Hospital"

pub type CowCount = Int where 1 <= it <= 100_000
pub type DayCount = Int where 1 <= it <= 3650

pub data Dairy { cows: CowCount = 300, days: DayCount = 365, seed: Int = 1 }

// What really happened on a day. `illness` and `pen_drop` are the shares of `healthy` that they
// took.
pub data TrueDay { date: DayNumber, pen: Text, healthy: F64, illness: F64, pen_drop: F64 }

pub data Cow { name: Text, calvings: List<Calving>, days: List<TrueDay> }

// Wood's curve in kg, with the usual numbers for Holsteins.
fn typical_milk(calving: Calving, days_in_milk: Int) -> F64 {
  (size, rise, decline) = match age_group(calving.number) {
    :first => (16.5, 0.215, 0.0026)
    :second => (23.0, 0.215, 0.004)
    :mature => (23.5, 0.235, 0.0047)
  }

  day = F64(days_in_milk + 1)
  size * day.pow(rise) * (-decline * day).exp()
}

// Returns the share of milk lost on each day. An illness strikes in two days, and fades slowly.
fn illnesses(edit rng: Rng, days: Size) -> List<F64> {
  var lost = List.filled(days, 0.0)
  for start in 0..days {
    if not rng.chance(0.004) { continue }
    depth = 0.25 + 0.4 * rng.float()
    length = rng.between(5, 20)
    for day in 0..min(length, days - start) {
      strength = if day == 0 { 0.5 } else { 1.0 - F64(day - 1) / F64(length) }
      lost[start + day] = max(lost[start + day], depth * strength)
    }
  }

  lost
}

// Returns the share of milk that a pen lost on each day. Pen 2 is in trouble on the last days.
fn Dairy.pen_drops(self, pen: Int) -> List<F64> {
  var rng = random.stream(@seed, -pen), lost = List.filled(@days, 0.0)
  for start in 0..@days {
    is_planted = pen == 2 and start == @days - 4
    if not (rng.chance(0.012) or is_planted) { continue }
    depth = 0.12 + 0.13 * rng.float()
    for day in start..min(start + rng.between(4, 8), @days) { lost[day] = depth }
  }

  lost
}

pub fn Dairy.cow(self, index: Size) -> Cow {
  var rng = random.stream(@seed, index)
  first_date = last_date + 1 - @days
  pen = 1 + index % @cows.ceil_div(cows_per_pen)
  pen_drops = @pen_drops(pen)
  illness = illnesses(edit rng, @days)
  merit = (0.13 * rng.normal()).exp()

  var cow = Cow { name: "{1001 + index}", calvings: [], days: [] }
  var calved = last_date - rng.below(days_between_calvings)
  for number in reverse 1..=(1 + rng.below(2) + rng.below(3) * rng.below(2)) {
    calving = Calving { date: calved, number }
    cow.calvings.push(calving)

    // No cow follows her group's shape exactly.
    persistence = 0.00015 * rng.normal()
    for date in max(calved, first_date)..min(calved + days_milked, last_date + 1) {
      at = date - first_date
      is_in_hospital = illness[at] > 0.3
      cow.days.push(TrueDay {
        date,
        pen: if is_in_hospital { hospital } else { "{pen}" },
        healthy: merit * typical_milk(calving, date - calved)
          * (persistence * F64(date - calved)).exp(),
        illness: illness[at],
        pen_drop: if is_in_hospital { 0.0 } else { pen_drops[at] },
      })
    }

    calved -= days_between_calvings
  }

  cow
}

pub fn Dairy.write_calvings<E>(self, write: fn(Str) fails E) {
  write("cow,date,lactation\n")
  for index in 0..@cows {
    cow = @cow(index)
    for calving in cow.calvings {
      write("{cow.name},{time.Date.from_day_number(calving.date)},{calving.number}\n")
    }
  }
}

// There are three milkings a day. About one in a hundred is missed, in each of the three ways.
pub fn Dairy.write_milkings<E>(self, write: fn(Str) fails E) {
  write("cow,date,milking,pen,milk\n")
  var rng = random.new(@seed)
  for index in 0..@cows {
    cow = @cow(index)
    for day in cow.days {
      date = time.Date.from_day_number(day.date)
      milk = day.healthy * (1.0 - day.illness) * (1.0 - day.pen_drop)
      for milking in 1..=3 {
        reading: Text = match rng.below(300) {
          0 => continue
          1 => ""
          2 => "0"
          else => (milk / 3.0 * (0.07 * rng.normal()).exp()).to_fixed(1)
        }

        write("{cow.name},{date},{milking},{day.pen},{reading}\n")
      }
    }
  }
}

expect time.Date.from_day_number(last_date).text() == "2026-12-31"
