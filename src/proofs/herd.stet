// Why gathering the herd a cow at a time gives each record one lactation.
part of herd

// Adding a new cow's lactations to the herd places her days, and moves nobody else's.
proof fn adding_a_cow(herd: [Lactation], hers: [Lactation], name: Str) {
  require every lactation in herd { lactation.cow != name }
  require every lactation in hers { lactation.cow == name }
  claim every cow: Text {
    every date: DayNumber {
      holders(herd + hers, cow, date)
        == if cow == name { holders(hers, cow, date) } else { holders(herd, cow, date) }
    }
  }
}
