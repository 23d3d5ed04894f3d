// A cow's dips are found, and her curve is fitted to her other days.
import /src/analysis { analyze }
import /src/herds { miss_days, miss_pen_days, read_dairy, scale_milk, steady_herd, today }
import /src/sample { Dairy }
import ./helpers { all_dips, expect_same_curves }

test "a healthy herd has no dips" {
  expect all_dips(steady_herd(noise: each(0.0, 0.03))).is_empty()
}

test "a dip is found, and moves no curve, even if it's most of her lactation" {
  var herd = steady_herd()
  from = today - each(2, 15, 40)
  scale_milk(edit herd, 0, from, today, 70)
  expect all_dips(herd) == [(0, from, today)]
  expect_same_curves(herd)
}

test "how deep a dip goes makes no difference to any curve" (seed: u8) {
  var shallow = steady_herd(noise: 0.02, seed: seed), deep = copy shallow
  scale_milk(edit shallow, 4, 960, 980, 60)
  scale_milk(edit deep, 4, 960, 980, 20)
  deep_fit = analyze(deep.lactations).fit
  for cow, curve in analyze(shallow.lactations).fit.curves {
    expect (
      (curve?.milk(50) else 0) - (deep_fit.curves[cow]?.milk(50) else panic("she has a curve"))
    ).abs() <= 2
  }
}

test "missed readings make no dip, and move no curve" {
  var herd = steady_herd()
  miss_days(edit herd, 0, 960, today)
  miss_pen_days(edit herd, 1, 990, 995)
  expect all_dips(herd).is_empty()
  expect_same_curves(herd)
}

test "a cow gets a curve on her fifth complete day" {
  var herd = steady_herd()
  read_days = each(4, 5)
  miss_days(edit herd, 0, 0, today - read_days)
  expect (analyze(herd.lactations).fit.curves[0] is not none) == (read_days == 5)
}

test "in a made-up dairy, the losses found are close to the true ones" {
  set_time_limit(120s)
  dairy = Dairy { cows: 150, days: 200, seed: each(1, 2, 3) }
  herd = read_dairy(dairy)
  analysis = analyze(herd.lactations)
  var ill_days = 0, found_days = 0, well_days = 0, blamed_days = 0
  var true_own = 0.0, true_pen = 0.0, own = 0, pen = 0
  for at, lactation in herd.lactations {
    truth = dairy.cow((lactation.cow.to_int() else panic("a number")) - 1001).days
    finding = analysis.findings[at]
    for outcome in finding.outcomes {
      day = truth.first_where(each => each.date == outcome.date) else panic("she was milked")
      is_in_dip = finding.is_in_dip(day.date)
      if day.illness >= 0.25 {
        ill_days += 1
        found_days += Int(is_in_dip)
      }

      if day.illness == 0.0 {
        well_days += 1
        blamed_days += Int(is_in_dip)
      }

      true_own += 100.0 * day.healthy * (1.0 - day.pen_drop) * day.illness
      true_pen += 100.0 * day.healthy * day.pen_drop
      if is_in_dip { own += outcome.own_loss() }
      pen += outcome.pen_loss()
    }
  }

  expect found_days * 100 >= ill_days * 95 and blamed_days * 200 <= well_days
  expect 0.85 < F64(own) / true_own < 1.1 and 0.85 < F64(pen) / true_pen < 1.1
}
