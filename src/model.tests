// A slow model of a review, by the rules in README.md. It searches all the events for each
// question, and calls none of the library's rules.
import time { Date, days_between }
import ./money { Money }
import ./policy { Dormancy, Jurisdiction, Kind, Policy }
import ./records { Action, Event, Item }
import ./status { Status }

// The events are those up to today, in order.
pub data World { policy: Policy, items: List<Item>, events: List<Event>, today: Date }
pub data Outcome { held: Money, jurisdiction: Text, status: Status, dormant_on: Date? = none }

pub fn World.outcome(self, item: Item) -> Outcome {
  held = @held(item)
  jurisdiction = @jurisdiction(item)
  law = @policy.jurisdictions[jurisdiction]
  if held == 0 { return Outcome { held, jurisdiction, status: :closed } }
  rule = law.dormancy.get(item.property_type)
    else return Outcome { held, jurisdiction, status: :exempt }
  dormant_on = @dormant_on(item, rule) else return Outcome { held, jurisdiction, status: :active }
  Outcome { held, jurisdiction, status: @status(item, law, dormant_on), dormant_on }
}

fn World.held(self, item: Item) -> Money {
  var held: Money = item.amount
  for event in @events {
    match event.action {
      :deposit(id, amount) | :automatic_credit(id, amount) if id == item.id => held += amount
      :withdrawal(id, amount) | :automatic_payment(id, amount) if id == item.id => held -= amount
      :handover(id, amount, _) if id == item.id => held -= amount
      else => {}
    }
  }

  held
}

fn World.jurisdiction(self, item: Item) -> Text {
  for event in @events.reversed() {
    if event.owner == item.owner
        and event.action is :address_change(address) | :address_on_file(address) {
      return if address is :within(name) { name } else { @policy.home }
    }
  }

  @policy.home
}

// The dates of the matching events of the item's owner.
fn World.dates(self, item: Item, matches: fn(Action) -> Bool) -> List<Date> {
  @events
    .filter(event => event.owner == item.owner and matches(event.action))
    .map(event => event.date)
}

fn World.kind(self, id: Str) -> Kind {
  item = @items.first_where(each => each.id == id) else panic("events name real items")
  @policy.property_types[item.property_type]
}

fn World.concerns(self, named: Text?, item: Item) -> Bool {
  kind = @kind(item.id)
  id = named else return kind != :check
  id == item.id or (kind != :check and kind == @kind(id))
}

fn World.interest_dates(self, item: Item) -> List<Date> {
  deaths = @dates(item, action => action is :death)
  by_owner = @dates(item, action => match action {
    :contact(named) => @concerns(named, item)
    :address_change(_) => @concerns(none, item)
    :deposit(id, _) | :withdrawal(id, _) => @concerns(id, item)
    else => false
  })

  by_estate = @dates(item, action => action is :estate_contact(named) and @concerns(named, item))
  by_owner.filter(day => deaths.all(death => day <= death)) + by_estate
}

// Every trigger sets a deadline, and the earliest one wins.
fn World.dormant_on(self, item: Item, rule: Dormancy) -> Date? {
  interest = @interest_dates(item)
  var triggers = List<(Date, Int)>()
  if rule.trigger is :silence { triggers.push((item.payable_on, rule.months)) }
  for day in @dates(item, action => action is :returned_mail(_)) {
    if day >= item.opened_on and interest.all(shown => shown < day) {
      triggers.push((day, rule.months))
    }
  }

  for day in @dates(item, action => action is :death) {
    if rule.months_after_death is some(months) { triggers.push((day, months)) }
  }

  triggers
    .filter_map(
      ((day, months)) => (try (interest + [day, item.payable_on]).max()).plus_months(months)
    )
    .min()
}

fn World.status(self, item: Item, law: Jurisdiction, dormant_on: Date) -> Status {
  due = walk_to("{law.report_due}", walk_to("{law.cutoff}", dormant_on))
  is_dormant = dormant_on <= @today
  is_reportable = is_dormant and due <= walk_to("{law.report_due}", @today)

  addresses = @dates(item, action => action is :address_change(_) | :address_on_file(_))
  letters = @dates(item, action => action == :final_letter(item.id))
    .filter(sent => days_between(sent, due) <= law.notice.window_days)
    .filter(sent => @interest_dates(item).all(shown => shown < sent))
    .filter(sent => addresses.all(moved => moved <= sent))
  if letters.any(sent => days_between(sent, @today) >= law.notice.days) {
    return if is_reportable { :handover } else { :waiting }
  }

  if not letters.is_empty() { return :in_notice }

  returns = @dates(item, action => action is :returned_mail(_))
  is_lost = addresses.all(moved => returns.any(returned => returned > moved))
  is_waived =
    @held(item) < law.notice.waived_below or (is_lost and law.notice.waived_if_unreachable)
  if is_waived and is_reportable { return :handover }
  if not is_waived and days_between(@today, due) <= law.notice.window_days { return :needs_letter }
  if is_dormant { :waiting } else { :active }
}

fn walk_to(month_and_day: Str, start: Date) -> Date {
  var day = start
  while not "{day}".ends_with(month_and_day) {
    day = day.plus_days(1) else panic("the dates are recent")
  }

  day
}
