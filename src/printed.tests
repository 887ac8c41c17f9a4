test "waste is averaged over all the days, and what's missed over those with an estimate" {
  totals = Figures {
    days: 4,
    unestimated_days: 2,
    waste_yen: 4000,
    discount_yen: 400,
    missed_margin_yen: 300,
  }

  expect loss_per_day(totals) == "1,250"
  expect loss_per_day(Figures { days: 1, unestimated_days: 1 }) == "-"
}
