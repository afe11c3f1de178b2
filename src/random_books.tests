// Tries whole reviews on random books.
import random { Rng }
import time { Date }
import ./fixtures { book_of, date, example_policy }
import ./model { Outcome, World }
import ./money { Money }
import ./records { Action, Address, Event, Item }
import ./review { Entry, review }
import ./status { Status }

// The days are 30 apart, so that events often share one, or fall just as a notice period ends.
fn day(step: Int) -> Date {
  date("2020-01-31").plus_days(step * 30) else panic("steps are small")
}

fn pick<T: Copy + Owned>(edit rng: Rng, choices: [T]) -> T { choices[rng.below(choices.size)] }

fn random_items(edit rng: Rng) -> List<Item> {
  property_types = example_policy().property_types.keys()
  List.filled_by(6, number => {
    opened = rng.below(12)
    Item {
      id: "item {number}",
      owner: "owner {rng.below(2)}",
      property_type: pick(edit rng, property_types),
      amount: pick<Money>(edit rng, [0, 49.99, 50, 1000, 1000]),
      opened_on: day(opened),
      payable_on: day(opened + pick(edit rng, [0, 0, 20])),
    }
  })
}

// An event of the company's own. It moves a cent at most, so that nothing is overdrawn.
fn company_action(edit rng: Rng, item: Item) -> Action {
  cent = min(item.amount, 0.01)
  pick<Action>(edit rng, [
    :mailing(none),
    :final_letter(item.id),
    :final_letter(item.id),
    :automatic_credit(item.id, cent),
    :automatic_payment(item.id, cent),
  ])
}

fn other_action(edit rng: Rng, item: Item) -> Action {
  cent = min(item.amount, 0.01)
  named = pick<Text?>(edit rng, [item.id, none])
  address =
    pick<Address>(edit rng, [:within("North"), :within("South"), :within("South"), :foreign])
  pick<Action>(edit rng, [
    :contact(named),
    :estate_contact(named),
    :address_change(address),
    :address_on_file(address),
    :deposit(item.id, cent),
    :withdrawal(item.id, cent),
    :handover(item.id, cent, "South"),
    :returned_mail(named),
    :returned_mail(none),
    :death,
  ])
}

fn random_events(
  edit rng: Rng,
  items: [Item],
  count: Int,
  action: fn(edit Rng, Item) -> Action,
) -> List<Event> {
  List.filled_by(count, _ => {
    item = pick(edit rng, items)
    Event {
      date: max(item.opened_on, day(rng.below(90))),
      owner: item.owner,
      action: action(edit rng, item),
    }
  })
}

fn outcome_of(entry: Entry) -> Outcome {
  Outcome {
    held: entry.balance.held,
    jurisdiction: entry.jurisdiction,
    status: entry.status,
    dormant_on: entry.timeline?.clock.dormant_on,
  }
}

// Compares a random book with the model over ten years, and returns the statuses that came up.
fn compare_with_model(seed: u64) -> Set<Status> {
  var rng = random.new(seed), seen = Set<Status>()
  items = random_items(edit rng)
  events = random_events(edit rng, items, 20, other_action)
    + random_events(edit rng, items, 50, company_action)
  book = book_of(items, events)
  for step in 0..120 by 4 {
    today = day(step + rng.below(4)).plus_days(-rng.below(2)) else panic("steps are small")
    past = events.filter(event => event.date <= today).sorted_by(event => event.date)
    world = World { policy: book.policy, items, events: past, today }
    entries = review(book, today)
    expect entries.map(outcome_of)
      == items.filter(item => item.opened_on <= today).map(item => world.outcome(item))
    seen.extend(entries.map(entry => entry.status))
  }

  seen
}

test "a review agrees with the model" (seed: u64) { _ = compare_with_model(seed) }

test "the random books reach every status" {
  var seen = Set<Status>()
  for seed in 0..10 { seen.add_all(compare_with_model(u64(seed))) }
  expect seen == Set.of(Status.all)
}

test "whatever the company mails or posts, each clock stays as it was" (seed: u64) {
  var rng = random.new(seed)
  items = random_items(edit rng)
  events = random_events(edit rng, items, 20, other_action)
  noise = random_events(edit rng, items, 50, company_action)
  today = day(rng.below(120))
  expect review(book_of(items, events + noise), today).map(entry => entry.timeline?.clock)
    == review(book_of(items, events), today).map(entry => entry.timeline?.clock)
}
