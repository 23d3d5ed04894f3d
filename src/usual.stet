// Brings a cow's days to her usual level before her curve is fitted to them. Her pen's drops and
// rises are undone, but only as far as she shared them, and her own spells of high readings are
// too.
import time { DayNumber }
import ./curves { Curve }
import ./dips { max_days_apart }
import ./falls { Fall, fallen }
import ./findings { Finding }
import ./lactations { Lactation }
import ./pens { Levels }
import ./shares { full_share }
import ./slides { Slid }
import ./spells
import ./stats { median_by, noise_of }

// A drop is compared with this many of her well days on each side of it. If she has none before
// it, only the first few after it count, since she may have fallen ill since.
const nearby_days = 14
const first_days = 5

// How she's doing in a drop is the median of this many of its days.
const smoothing_days = 7

// She's only taken to hold up if she beats her pen by this much, and by as much as her days vary.
const min_lead = 0.06

// A lower spell leaves her normal days above the low line, even if her curve rises to it.
const min_spell = 0.07

// A sharp fall from a long rise is only measured from before the rise if it's this far under that.
const clearly_fallen = 0.85

// Leaving out her chance dips lifts her median day by about `chance_lift` of how much more than
// `even_noise` her days vary. That was measured on made-up herds, up to `max_noise`.
const chance_lift = 0.6
const even_noise = 0.1
const max_noise = 0.25

// Fewer days don't tell how much she varies.
const min_noise_days = 30

// A complete day. `lead` is the logarithm of her milk over what her curve and her pen's share would
// give, and `declined` is that of what her own decline leaves of her curve. `kept` is what a slide
// in her pen leaves of her milk.
data Standing { date: DayNumber, lead: F64, declined: F64, kept: F64, factor: F64, is_well: Bool }

// Her lead is what's left of it once the factor has been applied.
fn Standing.set_factor(edit self, factor: F64) {
  @lead += (factor / @factor).ln()
  @factor = factor
}

// What to multiply a cow's milk by on each day. `noise` is how much her days vary, and every day is
// brought down by `lift`.
pub type Factors { days: List<Standing>, noise: F64, lift: F64 = 1.0 }

pub fn Factors.on(self, date: DayNumber) -> F64 {
  at = @days.partition_point(day => day.date < date)
  if @days.get(at) is some(day) and day.date == date { day.factor / @lift / day.kept } else { 1.0 }
}

// Her pen was down if this is 1, and in a spell of high readings if it's -1.
fn Standing.direction(self) -> F64 { F64(Int(@factor > 1.0) - Int(@factor < 1.0)) }

// How many times higher or lower than usual her pen was.
fn Standing.change(self) -> F64 { max(@factor, 1.0 / @factor) }

// Returns where the drop or rise that starts at `from` ends. A short break doesn't end one.
fn end_of_change(days: [Standing], from: Size) -> Size {
  var last = from
  for at in from..days.size {
    if days[at].date - days[last].date > max_days_apart { break }
    if days[at].direction() == -days[from].direction() { break }
    if days[at].factor != 1.0 { last = at }
  }

  last + 1
}

// Returns her well days on which her pen was nearest to its usual level. If they're all
// in dips, her curve may have been lifted already, so those have to do.
fn best_days(days: [Standing]) -> List<Standing> {
  least = days.map(day => day.change()).min() else 1.0
  best = days.filter(day => day.change() <= least * (1.0 + min_lead))
  if best.any(day => day.is_well) { best.filter(day => day.is_well) } else { best }
}

// Shrinks the factors of her pen's drop or rise by what she didn't share of it, going by her
// `usual` days. That has to be past `line` on a quarter of its days.
fn take_off_lead(edit change: [Standing], usual: [Standing], line: F64) {
  direction = change[0].direction()
  leads = List.filled_by(change.size, at => {
    from = max(min(at - smoothing_days / 2, change.size - smoothing_days), 0)
    median_by(change[from..].first_items(smoothing_days), day => day.lead)
  })

  // A wrong guess at her decline could give her a lead, and taking that off would confirm it.
  plain_lead = median_by(usual, day => day.lead + day.declined)
  var clear_days = 0
  for at, day in change {
    if day.is_well and direction * (leads[at] + day.declined - plain_lead) > line {
      clear_days += 1
    }
  }

  if clear_days * 4 < change.count(day => day.is_well) { return }
  usual_lead = median_by(usual, day => day.lead)
  for at, edit day in change {
    lead = direction * (leads[at] - usual_lead)
    if lead > line / 2.0 {
      day.set_factor((direction * max(day.factor.ln().abs() - lead, 0.0)).exp())
    }
  }
}

// Adding back milk that she never lost would lift her curve, and make a dip of her normal days.
fn limit_to_shared(edit days: [Standing], noise: F64) {
  if days.all(day => day.factor == 1.0) { return }
  best = best_days(days)
  line = max(min_lead, 1.5 * noise)
  var to = 0
  while days[to..].find_where(day => day.factor != 1.0) is some(skipped) {
    from = to + skipped
    to = end_of_change(days, from)
    next = best.partition_point(day => day.date < days[from].date)
    usual = if next == 0 {
      best.first_items(first_days)
    } else {
      best[max(next - nearby_days, 0)..min(next + nearby_days, best.size)]
    }

    take_off_lead(edit days[from..to], usual, line)
  }
}

// Whether she fell sharply from a rise that was most of her days until then, to about where she had
// been. Taking that rise for a spell would end her dip just because it had lasted long.
fn fell_from(found: [spells.Spell], days: [Standing], fall: Fall) -> Bool {
  start = days.partition_point(day => day.date < fall.began)
  earlier = found.filter(spell => spell.from < start)
  if earlier.sum(spell => min(spell.to, start) - spell.from) * 2 < start { return false }
  rise = earlier[earlier.size - 1]
  since = median_by(days[start..].first_items(nearby_days), day => day.lead) - rise.usual
  clearly_fallen.ln() < since <= rise.height + fallen.ln()
}

// Spells would lift her curve too, unless they're few of her well days.
fn take_off_spells(edit days: [Standing], noise: F64, fell: Fall?) {
  found = spells.find(days.map(day => day.lead), noise, min_spell)
  if found.sum(spell => spell.to - spell.from) * 5 < days.count(day => day.is_well) { return }
  if fell is some(fall) and fell_from(found, days, fall) { return }
  for spell in found {
    for edit day in days[spell.from..spell.to] { day.set_factor(day.factor / spell.height.exp()) }
  }
}

// On uneven days, many runs of low days are dips by chance. Returns how many times higher her
// median day is for leaving those out.
fn lift_by_chance(days: Size, noise: F64) -> F64 {
  if days < min_noise_days { return 1.0 }
  (chance_lift * (noise.clamp(even_noise, max_noise) - even_noise)).exp()
}

// Returns the factors for her scale. Her own decline goes by steps instead, since a wrong guess at
// it could make a spell, and taking that off would confirm it.
pub fn Factors.at_usual_level(take self, fell: Fall?) -> Factors {
  take_off_spells(edit @days, @noise, fell)
  @lift = lift_by_chance(@days.size, @noise)
  self
}

// `finding` and `levels` are from the last fit. The size of `curve` makes no difference.
pub fn Factors.find(
  lactation: Lactation,
  curve: Curve,
  finding: Finding,
  fell: Fall?,
  levels: Levels,
  slid: Slid,
) -> Factors {
  var days = List<Standing>()
  days.reserve(lactation.days.size)
  for day in lactation.days {
    milk = day.milk else continue
    days_in_milk = lactation.days_in_milk(day.date)

    // In a pen that has slid, her milk is taken as it would have been in her home pen.
    allowed = slid.on(day, levels)
    (pen, kept) = (allowed?.home else day.pen, allowed?.kept else 1.0)
    pen_day = levels.by_day.get((pen, day.date))
    share = kept * (pen_day?.share else full_share)
    is_ill = fell is some(fall) and day.date >= fall.began and fall.unwell.has(day.date)
    days.push(Standing {
      date: day.date,
      lead: (F64(milk) * full_share / (F64(curve.milk(days_in_milk)) * share)).ln(),
      declined: curve.own_decline?.log_height(days_in_milk) else 0.0,
      kept,
      factor: pen_day?.correction(once_at: fell?.pen_level) else 1.0,
      is_well: not is_ill and not finding.is_in_dip(day.date),
    })
  }

  noise = noise_of(days.map(day => day.lead))
  limit_to_shared(edit days, noise)
  Factors { days, noise }
}
