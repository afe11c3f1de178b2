import ./calendar { OutsideCalendar }
import ./fixtures { ann_and_bos, anns, book_of, by, date, on }
import ./owner { Owner }
import ./records { Address, Event }

const today = date("2030-01-01")
const by_silence = Dormancy { months: 36, months_after_death: 24 }
const by_returned_mail = Dormancy { ..by_silence, trigger: :returned_mail }

fn dormant_on(
  rule: Dormancy,
  events: [Event],
  payable_on: Str = "2020-01-15",
  address: Address? = :foreign,
) -> Text {
  item = Item { ..anns("S1", "savings"), payable_on: date(payable_on) }
  var history: List<Event> = events
  if address is some(known) { history.insert(0, on("2019-01-01", :address_on_file(known))) }
  ann = Owner.of(book_of([item]), history)
  clock = clock_of(item, [ann.as_holder("ann", item, :deposit, today)], rule) else return "never"
  "{clock.dormant_on}"
}

test "silence runs from the later of the payable date and the last interest" {
  call = on("2021-05-05", :contact(none))
  expect dormant_on(by_silence, []) == "2023-01-15"
  expect dormant_on(by_silence, [call]) == "2024-05-05"
  expect dormant_on(by_silence, [call], payable_on: "2024-02-29") == "2027-02-28"
  expect dormant_on(by_silence, [], payable_on: "9999-12-31") fails OutsideCalendar {}
}

test "a returned-mail clock runs from the first return since the last interest" {
  first = on("2021-01-01", :returned_mail(none))
  second = on("2022-01-01", :returned_mail(none))
  call = on("2021-01-01", :contact(none))
  expect dormant_on(by_returned_mail, []) == "never"
  expect dormant_on(by_returned_mail, [on("2020-01-14", :returned_mail(none))]) == "never"
  expect dormant_on(by_returned_mail, [first, second]) == "2024-01-01"
  expect dormant_on(by_returned_mail, [call, first]) == "never"
  expect dormant_on(by_returned_mail, [first, call, second]) == "2025-01-01"
  expect dormant_on(by_returned_mail, [first], payable_on: "2025-06-01") == "2028-06-01"
}

test "a mailing that shows a return to be a slip neither stops nor restarts its clock" {
  slip = on("2021-01-01", :returned_mail(none))
  mailing = on("2021-02-01", :mailing(none))
  next_return = on("2022-01-01", :returned_mail(none))
  expect dormant_on(by_returned_mail, [slip, mailing]) == "2024-01-01"
  expect dormant_on(by_returned_mail, [slip, mailing, next_return]) == "2024-01-01"
}

test "with no address, a returned-mail clock runs on silence until one is recorded" {
  bounce = on("2021-01-01", :returned_mail(none))
  found = on("2022-01-01", :address_on_file(:within("North")))
  expect dormant_on(by_returned_mail, [], address: none) == "2023-01-15"
  expect dormant_on(by_returned_mail, [bounce], address: none) == "2023-01-15"
  expect dormant_on(by_returned_mail, [on("2022-06-01", :death)], address: none) == "2023-01-15"
  expect dormant_on(by_returned_mail, [found], address: none) == "never"
  expect dormant_on(by_returned_mail, [bounce, found], address: none) == "2024-01-01"
}

test "a death can bring dormancy forward, and never puts it off" {
  early = on("2020-06-01", :death)
  expect dormant_on(each(by_silence, by_returned_mail), [early]) == "2022-06-01"
  expect dormant_on(by_silence, [on("2022-06-01", :death)]) == "2023-01-15"
  expect dormant_on(Dormancy { months: 36 }, [early]) == "2023-01-15"
}

test "a period after death that's no shorter than the usual one doesn't put dormancy off" {
  rule = Dormancy { months: 36, months_after_death: each(36, 48) }
  expect dormant_on(rule, [on("2020-06-01", :death)]) == "2023-01-15"
}

test "an estate's interest restarts the shorter period" {
  events = [on("2020-06-01", :death), on("2021-03-01", :estate_contact(none))]
  expect dormant_on(by_silence, events) == "2023-03-01"
}

// When an item of Ann's and Bo's is dormant. Each has an address if they're named in `addressed`.
fn jointly_dormant_on(rule: Dormancy, events: [Event], addressed: [Str] = ["ann", "bo"]) -> Text {
  item = ann_and_bos("S1", "savings")
  history = addressed.map(name => by(name, "2019-01-01", :address_on_file(:foreign))) + events
  book = book_of([item])
  ann = Owner.of(book, history.filter(event => event.owner == "ann"))
  bo = Owner.of(book, history.filter(event => event.owner == "bo"))
  holders = [ann.as_holder("ann", item, :deposit, today), bo.as_holder("bo", item, :deposit, today)]
  clock = clock_of(item, holders, rule) else return "never"
  "{clock.dormant_on}"
}

test "a joint clock waits for mail from each survivor who has an address" {
  (anns_mail, bos_mail) =
    (on("2021-01-01", :returned_mail(none)), by("bo", "2022-01-01", :returned_mail(none)))
  expect jointly_dormant_on(by_returned_mail, [anns_mail]) == "never"
  expect jointly_dormant_on(by_returned_mail, [anns_mail, bos_mail]) == "2025-01-01"
  expect jointly_dormant_on(by_returned_mail, [anns_mail], addressed: ["ann"]) == "2024-01-01"
  expect jointly_dormant_on(by_returned_mail, [anns_mail, by("bo", "2022-01-01", :death)])
    == "2025-01-01"
  expect jointly_dormant_on(by_returned_mail, [anns_mail], addressed: []) == "2023-01-15"

  // Bo's call answers Ann's mail too.
  call = by("bo", "2021-01-01", :contact(none))
  expect jointly_dormant_on(by_returned_mail, [anns_mail, call, bos_mail]) == "never"
}

test "a joint clock waits for an owner with an address who has died, until then at the latest" {
  death = on("2022-06-01", :death)
  ann: [Str] = ["ann"]
  expect jointly_dormant_on(by_returned_mail, [death], ann) == "2025-06-01"
  expect jointly_dormant_on(by_returned_mail, [death], addressed: []) == "2023-01-15"
  expect jointly_dormant_on(by_returned_mail, [death]) == "never"

  (early, late) = (on("2021-01-01", :returned_mail(none)), on("2023-01-01", :returned_mail(none)))
  expect jointly_dormant_on(by_returned_mail, [early, death], ann) == "2024-01-01"
  expect jointly_dormant_on(by_returned_mail, [death, late], ann) == "2025-06-01"
  expect jointly_dormant_on(by_returned_mail, [on("2019-06-01", :death)], ann) == "2023-01-15"

  // If they die on one day, both are survivors, and her mail is still awaited.
  rule = Dormancy { ..by_returned_mail, months_after_death: none }
  expect jointly_dormant_on(rule, [death, by("bo", "2022-06-01", :death)], ann) == "never"
  expect jointly_dormant_on(rule, [death, by("bo", "2022-06-02", :death)], ann) == "2025-06-01"
}

test "the period after a death runs from the last owner's" {
  anns_death = on("2020-03-01", :death)
  expect jointly_dormant_on(by_silence, [anns_death]) == "2023-01-15"
  expect jointly_dormant_on(by_silence, [anns_death, by("bo", "2020-06-01", :death)])
    == "2022-06-01"
}
