// Tries whole reviews on random books.
import random { Rng }
import time { Date }
import ./book { Book }
import ./calendar { AnnualDay }
import ./command/sheets { list_sheet }
import ./explain { explain }
import ./fixtures { ann_and_bos, anns, book_of, book_under, by, date, example_policy, shift }
import ./mailing_list { letters_of }
import ./model { World }
import ./money { Money }
import ./policy { Dormancy, Jurisdiction, Kind, NoticeRule, Policy, Trigger }
import ./records { Action, Address, Event, Item }
import ./review { Entry, review }
import ./status { Status, Timeline }

// The days are 30 apart, so that events often share one, or fall just as a notice period ends.
fn day(step: Int) -> Date { shift(date("2020-01-31"), step * 30) }

fn pick<T: Copy + Owned>(edit rng: Rng, choices: [T]) -> T { choices[rng.below(choices.size)] }

fn random_annual_day(edit rng: Rng) -> AnnualDay {
  text = pick<Text>(edit rng, ["01-01", "02-28", "02-29", "03-01", "06-30", "10-31", "12-31"])
  AnnualDay.read(text) else panic("each choice is a day of the year")
}

// The period after a death may be shorter than the usual one, the same or longer.
fn random_dormancy(edit rng: Rng) -> Dormancy {
  periods = [1, 7, 12, 36]
  var rule = Dormancy { months: pick(edit rng, periods), trigger: pick(edit rng, Trigger.all) }
  if rng.below(4) > 0 { rule.months_after_death = pick(edit rng, periods) }
  rule
}

fn random_jurisdiction(edit rng: Rng, property_types: [Text]) -> Jurisdiction {
  days = pick(edit rng, [0, 1, 30, 60, 400])
  exempt = property_types.filter(_ => rng.below(8) == 0)
  taken = property_types.filter(name => not exempt.has(name))
  Jurisdiction {
    cutoff: random_annual_day(edit rng),
    report_due: random_annual_day(edit rng),
    notice: NoticeRule {
      days,
      window_days: days + pick(edit rng, [0, 1, 120, 500]),
      waived_below: pick<Money>(edit rng, [0, 50]),
      waived_if_unreachable: rng.below(2) == 0,
    },
    dormancy: Map.of(taken, name => (name, random_dormancy(edit rng))),
    exempt,
  }
}

// A policy with the example's names. One in four is the example itself.
fn random_policy(edit rng: Rng) -> Policy {
  example = example_policy()
  if rng.below(4) == 0 { return example }
  (names, property_types) = (example.jurisdictions.keys(), example.property_types.keys())
  Policy {
    home: pick(edit rng, names),
    property_types: Map.of(property_types, name => (name, pick(edit rng, Kind.all))),
    jurisdictions: Map.of(names, name => (name, random_jurisdiction(edit rng, property_types))),
  }
}

// Up to two more owners, one of whom may own nothing alone.
fn random_joint_owners(edit rng: Rng, owner: Text) -> List<Text> {
  var others = List.filled_by(3, number => "owner {number}").filter(name => name != owner)
  rng.shuffle(edit others)
  others.truncate(rng.below(3))
  others
}

fn random_items(edit rng: Rng, has_joint_items: Bool) -> List<Item> {
  property_types = example_policy().property_types.keys()
  List.filled_by(6, number => {
    opened = rng.below(12)
    owner = "owner {rng.below(2)}"
    Item {
      id: "item {number}",
      owner,
      joint: if has_joint_items { random_joint_owners(edit rng, owner) } else { [] },
      property_type: pick(edit rng, property_types),
      amount: pick<Money>(edit rng, [0, 49.99, 50, 1000, 1000]),
      opened_on: day(opened),
      payable_on: day(opened + pick(edit rng, [0, 0, 20])),
    }
  })
}

// An event of the company's own. It moves a cent at most, so that nothing is overdrawn.
fn company_action(edit rng: Rng, item: Item) -> Action {
  cent = min(item.amount, 0.01)
  pick<Action>(edit rng, [
    :mailing(none),
    :final_letter(item.id),
    :final_letter(item.id),
    :automatic_credit(item.id, cent),
    :automatic_payment(item.id, cent),
  ])
}

fn other_action(edit rng: Rng, item: Item) -> Action {
  cent = min(item.amount, 0.01)
  named = pick<Text?>(edit rng, [item.id, none])
  address =
    pick<Address>(edit rng, [:within("North"), :within("South"), :within("South"), :foreign])
  pick<Action>(edit rng, [
    :contact(named),
    :estate_contact(named),
    :address_change(address),
    :address_on_file(address),
    :deposit(item.id, cent),
    :withdrawal(item.id, cent),
    :handover(item.id, cent, "North"),
    :handover(item.id, cent, "South"),
    :returned_mail(named),
    :returned_mail(none),
    :death,
  ])
}

fn random_events(
  edit rng: Rng,
  items: [Item],
  count: Int,
  action: fn(edit Rng, Item) -> Action,
) -> List<Event> {
  List.filled_by(count, _ => {
    item = pick(edit rng, items)
    Event {
      date: max(item.opened_on, day(rng.below(90))),
      owner: pick(edit rng, item.owners()),
      action: action(edit rng, item),
    }
  })
}

// The days on which an item's status may change, and the day before each.
fn turning_points(timeline: Timeline) -> List<Date> {
  var days: List<Date> = [timeline.clock.dormant_on, shift(timeline.report_due, 1)]
  if timeline.notice is :unsent(turn, _) | :sent(_, turn) { days.push(turn) }
  days + days.map(turn => shift(turn, -1))
}

fn review_both_ways(policy: Policy, items: [Item], events: [Event], today: Date) -> List<Entry> {
  past = events.filter(event => event.date <= today).sorted_by(event => event.date)
  world = World { policy, items, events: past, today }
  entries = review(book_under(policy, items, events), today)
  expect entries == items.filter(item => item.opened_on <= today).map(item => world.entry(item))

  letters = letters_of(entries)
  expect letters == world.mailing_list()
  expect Set.of(letters.map(letter => letter.item))
    == Set.of(entries.filter(entry => entry.status is :needs_letter).map(entry => entry.item.id))
  entries
}

// Compares a random book with the model over ten years, and returns the statuses that came up.
fn compare_with_model(seed: u64, has_joint_items: Bool) -> Set<Status> {
  var rng = random.new(seed), seen = Set<Status>()
  policy = random_policy(edit rng)
  items = random_items(edit rng, has_joint_items)
  var events = random_events(edit rng, items, 20, other_action)
    + random_events(edit rng, items, 50, company_action)
  rng.shuffle(edit events)
  for step in 0..120 by 4 {
    today = shift(day(step + rng.below(4)), -rng.below(2))
    entries = review_both_ways(policy, items, events, today)
    seen.extend(entries.map(entry => entry.status))

    turns = entries.filter_map(entry => entry.timeline).flat_map(turning_points)
    if rng.choice(turns) is some(turn) { _ = review_both_ways(policy, items, events, turn) }
  }

  seen
}

test "a review agrees with the model" (seed: u64) { _ = compare_with_model(seed, false) }

test "a review of joint items agrees with the model" (seed: u64) {
  _ = compare_with_model(seed, true)
}

test "the random books reach every status" {
  has_joint_items = each(false, true)
  var seen = Set<Status>()
  for seed in 0..10 { seen.add_all(compare_with_model(u64(seed), has_joint_items)) }
  expect seen == Set.of(Status.all)
}

test "whatever the company mails or posts, each clock stays as it was" (seed: u64) {
  var rng = random.new(seed)
  policy = random_policy(edit rng)
  items = random_items(edit rng, each(false, true))
  events = random_events(edit rng, items, 20, other_action)
  noise = random_events(edit rng, items, 50, company_action)
  today = day(rng.below(120))
  noisy = review(book_under(policy, items, events + noise), today)
  quiet = review(book_under(policy, items, events), today)
  expect noisy.map(entry => entry.timeline?.clock) == quiet.map(entry => entry.timeline?.clock)
}

fn times_refreshed(book: Book, item: Item, today: Date) -> Int {
  explain(book, item.id, today).count(finding => finding.effect is :refreshes)
}

test "a note warns of activity just when a death kept an event from refreshing its item" (
  seed: u64,
) {
  var rng = random.new(seed)
  policy = random_policy(edit rng)
  items = random_items(edit rng, each(false, true))
  events = random_events(edit rng, items, 30, other_action)
    + random_events(edit rng, items, 10, company_action)
  book = book_under(policy, items, events)
  had_they_lived = book_under(policy, items, events.filter(event => event.action is not :death))
  today = day(rng.below(120))
  for entry in review(book, today) {
    [row] = list_sheet([entry], today).rows else panic("an entry has one row")
    [.., note] = row.cells else panic("a row ends with its note")
    if entry.status is :exempt | :closed {
      expect note == ""
    } else {
      expect note.ends_with(" (activity after death)")
        == (times_refreshed(book, entry.item, today)
          < times_refreshed(had_they_lived, entry.item, today))
    }
  }
}

// Returns and mailings of Ann's and Bo's. The gaps add up to 0, 1, 30 and 31 days in many ways.
fn random_post(edit rng: Rng, start: Date) -> List<Event> {
  var events = List<Event>(), sent_on = start
  for _ in 0..12 {
    sent_on = shift(sent_on, pick(edit rng, [0, 0, 1, 1, 29, 30, 31]))
    named = pick<Text?>(edit rng, ["P1", "S1", none])
    action = pick<Action>(edit rng, [
      :mailing(named),
      :mailing(named),
      :mailing(named),
      :returned_mail(named),
      :returned_mail(named),
      :final_letter("P1"),
      :address_on_file(:within("South")),
    ])
    events.push(Event { date: sent_on, owner: pick<Text>(edit rng, ["ann", "ann", "bo"]), action })
  }

  events
}

test "mail that's days apart is judged as the model does, and moves no clock" (seed: u64) {
  var rng = random.new(seed)
  items = [ann_and_bos("P1", "payroll"), ann_and_bos("S1", "savings"), anns("S2", "savings")]
  addresses = ["ann", "bo"].map(name => by(name, "2020-01-15", :address_on_file(:within("South"))))
  events = addresses + random_post(edit rng, date("2021-09-01"))
  unmailed = book_of(items, events.filter(event => event.action is not :mailing(_)))
  for event in events {
    for wait in [30, 31] {
      today = shift(event.date, wait)
      entries = review_both_ways(example_policy(), items, events, today)
      expect entries.map(entry => entry.timeline?.clock)
        == review(unmailed, today).map(entry => entry.timeline?.clock)
    }
  }
}

test "three owners' addresses, returns and deaths start a clock as the model says" (seed: u64) {
  var rng = random.new(seed)
  item = Item { ..anns("S1", "savings"), joint: ["bo", "cy"] }
  events = List.filled_by(10, _ => Event {
    date: day(rng.below(10) - 2),
    owner: pick(edit rng, item.owners()),
    action: pick<Action>(edit rng, [
      :address_on_file(:within("South")),
      :address_on_file(:within("South")),
      :returned_mail(none),
      :returned_mail(none),
      :death,
      :death,
      :contact(none),
    ]),
  })

  for step in 0..8 {
    _ = review_both_ways(example_policy(), [item], events, day(step))
  }
}
