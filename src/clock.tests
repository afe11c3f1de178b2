import ./calendar { OutsideCalendar }
import ./fixtures { ann_and_bos, anns, book_of, by, date, on }
import ./owner { Owner }
import ./records { Event }

const today = date("2030-01-01")
const sole = anns("S1", "savings")
const joint = ann_and_bos("S1", "savings")
const by_silence = Dormancy { months: 36, months_after_death: 24 }
const by_returned_mail = Dormancy { ..by_silence, trigger: :returned_mail }

// When the item is dormant, after these events. Its owners had addresses before them, apart from
// any named in `unaddressed`.
fn dormant_on(item: Item, rule: Dormancy, events: [Event], unaddressed: [Str] = []) -> Text {
  book = book_of([item])
  names = item.owners()
  owners = names.map(name => {
    var history = events.filter(event => event.owner == name)
    if not unaddressed.has(name) {
      history.insert(0, by(name, "2019-01-01", :address_on_file(:foreign)))
    }

    Owner.of(book, history)
  })

  item_owners =
    List.filled_by(names.size, at => owners[at].as_item_owner(names[at], item, :deposit, today))
  clock = clock_of(item, item_owners, rule) else return "never"
  "{clock.dormant_on}"
}

fn payable_on(day: Str) -> Item { Item { ..sole, payable_on: date(day) } }

test "silence runs from the later of the payable date and the last interest" {
  call = on("2021-05-05", :contact(none))
  expect dormant_on(sole, by_silence, []) == "2023-01-15"
  expect dormant_on(sole, by_silence, [call]) == "2024-05-05"
  expect dormant_on(payable_on("2024-02-29"), by_silence, [call]) == "2027-02-28"
  expect dormant_on(payable_on("9999-12-31"), by_silence, []) fails OutsideCalendar {}
}

test "a returned-mail clock runs from the first return since the last interest" {
  first = on("2021-01-01", :returned_mail(none))
  second = on("2022-01-01", :returned_mail(none))
  call = on("2021-01-01", :contact(none))
  expect dormant_on(sole, by_returned_mail, []) == "never"
  expect dormant_on(sole, by_returned_mail, [on("2020-01-14", :returned_mail(none))]) == "never"
  expect dormant_on(sole, by_returned_mail, [first, second]) == "2024-01-01"
  expect dormant_on(sole, by_returned_mail, [call, first]) == "never"
  expect dormant_on(sole, by_returned_mail, [first, call, second]) == "2025-01-01"
  expect dormant_on(payable_on("2025-06-01"), by_returned_mail, [first]) == "2028-06-01"
}

test "a mailing that shows a return to be a slip neither stops nor restarts its clock" {
  slip = on("2021-01-01", :returned_mail(none))
  mailing = on("2021-02-01", :mailing(none))
  next_return = on("2022-01-01", :returned_mail(none))
  expect dormant_on(sole, by_returned_mail, [slip, mailing]) == "2024-01-01"
  expect dormant_on(sole, by_returned_mail, [slip, mailing, next_return]) == "2024-01-01"
}

test "with no address, a returned-mail clock runs on silence until one is recorded" {
  bounce = on("2021-01-01", :returned_mail(none))
  found = on("2022-01-01", :address_on_file(:within("North")))
  expect dormant_on(sole, by_returned_mail, [], unaddressed: ["ann"]) == "2023-01-15"
  expect dormant_on(sole, by_returned_mail, [bounce], unaddressed: ["ann"]) == "2023-01-15"
  expect dormant_on(sole, by_returned_mail, [on("2022-06-01", :death)], unaddressed: ["ann"])
    == "2023-01-15"
  expect dormant_on(sole, by_returned_mail, [found], unaddressed: ["ann"]) == "never"
  expect dormant_on(sole, by_returned_mail, [bounce, found], unaddressed: ["ann"]) == "2024-01-01"
}

test "a death can bring dormancy forward, and never puts it off" {
  early = on("2020-06-01", :death)
  expect dormant_on(sole, each(by_silence, by_returned_mail), [early]) == "2022-06-01"
  expect dormant_on(sole, by_silence, [on("2022-06-01", :death)]) == "2023-01-15"
  expect dormant_on(sole, Dormancy { months: 36 }, [early]) == "2023-01-15"
}

test "a period after death that's no shorter than the usual one doesn't put dormancy off" {
  rule = Dormancy { months: 36, months_after_death: each(36, 48) }
  expect dormant_on(sole, rule, [on("2020-06-01", :death)]) == "2023-01-15"
}

test "an estate's interest restarts the shorter period" {
  events = [on("2020-06-01", :death), on("2021-03-01", :estate_contact(none))]
  expect dormant_on(sole, by_silence, events) == "2023-03-01"
}

test "a joint clock waits for mail from each survivor who has an address" {
  (anns_mail, bos_mail) =
    (on("2021-01-01", :returned_mail(none)), by("bo", "2022-01-01", :returned_mail(none)))
  expect dormant_on(joint, by_returned_mail, [anns_mail]) == "never"
  expect dormant_on(joint, by_returned_mail, [anns_mail, bos_mail]) == "2025-01-01"
  expect dormant_on(joint, by_returned_mail, [anns_mail], unaddressed: ["bo"]) == "2024-01-01"
  expect dormant_on(joint, by_returned_mail, [anns_mail, by("bo", "2022-01-01", :death)])
    == "2025-01-01"
  expect dormant_on(joint, by_returned_mail, [anns_mail], unaddressed: ["ann", "bo"])
    == "2023-01-15"

  // Bo's call answers Ann's mail too.
  call = by("bo", "2021-01-01", :contact(none))
  expect dormant_on(joint, by_returned_mail, [anns_mail, call, bos_mail]) == "never"
}

test "a joint clock waits for an owner with an address who has died, until then at the latest" {
  death = on("2022-06-01", :death)
  expect dormant_on(joint, by_returned_mail, [death], unaddressed: ["bo"]) == "2025-06-01"
  expect dormant_on(joint, by_returned_mail, [death], unaddressed: ["ann", "bo"]) == "2023-01-15"
  expect dormant_on(joint, by_returned_mail, [death]) == "never"

  (early, late) = (on("2021-01-01", :returned_mail(none)), on("2023-01-01", :returned_mail(none)))
  expect dormant_on(joint, by_returned_mail, [early, death], unaddressed: ["bo"]) == "2024-01-01"
  expect dormant_on(joint, by_returned_mail, [death, late], unaddressed: ["bo"]) == "2025-06-01"
  expect dormant_on(joint, by_returned_mail, [on("2019-06-01", :death)], unaddressed: ["bo"])
    == "2023-01-15"

  // If they die on one day, both are survivors, and her mail is still awaited.
  rule = Dormancy { ..by_returned_mail, months_after_death: none }
  expect dormant_on(joint, rule, [death, by("bo", "2022-06-01", :death)], unaddressed: ["bo"])
    == "never"
  expect dormant_on(joint, rule, [death, by("bo", "2022-06-02", :death)], unaddressed: ["bo"])
    == "2025-06-01"
}

test "the period after a death runs from the last owner's" {
  anns_death = on("2020-03-01", :death)
  expect dormant_on(joint, by_silence, [anns_death]) == "2023-01-15"
  expect dormant_on(joint, by_silence, [anns_death, by("bo", "2020-06-01", :death)]) == "2022-06-01"
}
