import ./fixtures { anns, date, on }

test "money is followed in, back to the owner and on to a jurisdiction" {
  events = [
    on("2020-02-01", :deposit("S1", 20)),
    on("2020-03-01", :automatic_credit("S1", 0.35)),
    on("2020-04-01", :withdrawal("S1", 50)),
    on("2020-05-01", :automatic_payment("S1", 5)),
    on("2024-05-01", :final_letter("S1")),
    on("2024-10-31", :handover("S1", 65, "North")),
  ]
  handover = Handover { jurisdiction: "North", amount: 65 }
  expect balance_of(anns("S1", "savings"), events)
    == Balance { held: 0.35, returned: 55, handovers: [handover] }
}

test "a cent that has been handed over can't also be returned, or handed over again" {
  again: Action = each(:withdrawal("S1", 0.01), :handover("S1", 0.01, "South"))
  events = [on("2024-10-31", :handover("S1", 100, "North")), on("2024-11-01", again)]
  expect balance_of(anns("S1", "savings"), events) fails Overdrawn { .. }
}
