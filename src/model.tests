// A slow model of a review, by the rules in README.md. It searches all the events for each
// question, and calls none of the library's rules.
import time { Date, days_between }
import ./balance { Balance, Handover }
import ./calendar { AnnualDay }
import ./clock { DormancyClock }
import ./fixtures { shift }
import ./mailing_list { Letter }
import ./money { Money }
import ./notice { Notice, OwnerNotice }
import ./policy { Dormancy, Jurisdiction, Kind, NoticeRule, Policy }
import ./records { Action, Event, Item }
import ./review { Entry }
import ./status { Status, Timeline }

// The events are those up to today, in order.
pub data World { policy: Policy, items: List<Item>, events: List<Event>, today: Date }

pub fn World.entry(self, item: Item) -> Entry {
  var entry = Entry {
    item,
    balance: @balance(item),
    jurisdiction: @jurisdiction(item),
    is_reachable: not @survivors(item).any(owner => @is_lost(owner)),
    status: :active,
  }

  law = @policy.jurisdictions[entry.jurisdiction]
  if @held(item) == 0 { return Entry { ..entry, status: :closed } }
  rule = law.dormancy.get(item.property_type) else return Entry { ..entry, status: :exempt }
  entry.has_activity_after_death = owners(item).any(owner => {
    @owner_dates(owner, item).any(day => { day >= item.opened_on and @is_dead(owner, day) })
  })

  clock = @clock(item, rule) else return entry
  report_due = walk_to(law.report_due, walk_to(law.cutoff, clock.dormant_on))
  Entry {
    ..entry,
    status: @status(item, law, clock.dormant_on, report_due),
    timeline: Timeline { clock, report_due, notice: @notice(item, law.notice, report_due) },
    notices: @survivors(item).map(owner => OwnerNotice {
      owner,
      is_reachable: not @is_lost(owner),
      notice: @own_notice(owner, item, law.notice, report_due),
    }),
  }
}

pub fn World.mailing_list(self) -> List<Letter> {
  entries = @items.filter(item => item.opened_on <= @today).map(item => @entry(item))
  var letters = List<Letter>()
  for owner in Set.of(@items.flat_map(owners)).keys().sorted() {
    for entry in entries.filter(each => each.status is :needs_letter) {
      rule = @policy.jurisdictions[entry.jurisdiction].notice
      due = entry.timeline?.report_due else panic("an item that needs a letter has a report")
      if not @owed(entry.item, rule, due).has(owner) { continue }
      letters.push(Letter {
        owner,
        item: entry.item.id,
        held: @held(entry.item),
        jurisdiction: entry.jurisdiction,
        write_by: shift(due, -rule.days),
        is_reachable: not @is_lost(owner),
      })
    }
  }

  letters
}

fn World.balance(self, item: Item) -> Balance {
  var balance = Balance { held: @held(item) }
  for event in @events {
    if event.action is :withdrawal(id, amount) | :automatic_payment(id, amount) and id == item.id {
      balance.returned += amount
    }

    if event.action is :handover(id, amount, jurisdiction) and id == item.id {
      balance.handovers.push(Handover { jurisdiction, amount })
    }
  }

  balance
}

fn World.held(self, item: Item) -> Money {
  var held: Money = item.amount
  for event in @events {
    match event.action {
      :deposit(id, amount) | :automatic_credit(id, amount) if id == item.id => held += amount
      :withdrawal(id, amount) | :automatic_payment(id, amount) if id == item.id => held -= amount
      :handover(id, amount, _) if id == item.id => held -= amount
      else => {}
    }
  }

  held
}

fn owners(item: Item) -> List<Text> {
  var names = item.joint
  names.insert(0, item.owner)
  names
}

fn World.died_on(self, owner: Str) -> Date? { @dates(owner, action => action is :death).min() }

fn World.survivors(self, item: Item) -> List<Text> {
  living = owners(item).filter(owner => @died_on(owner) is none)
  if not living.is_empty() { return living }
  owners(item).filter(owner => @died_on(owner) == @deaths(item).max())
}

fn World.deaths(self, item: Item) -> List<Date> {
  owners(item).filter_map(owner => @died_on(owner))
}

fn World.jurisdiction(self, item: Item) -> Text {
  for owner in @survivors(item) + owners(item) {
    for event in @events.reversed() {
      if event.owner == owner
          and event.action is :address_change(address) | :address_on_file(address) {
        return if address is :within(name) { name } else { @policy.home }
      }
    }
  }

  @policy.home
}

// The dates of the owner's matching events.
fn World.dates(self, owner: Str, matches: fn(Action) -> Bool) -> List<Date> {
  @events.filter(event => event.owner == owner and matches(event.action)).map(event => event.date)
}

fn World.address_dates(self, owner: Str) -> List<Date> {
  @dates(owner, action => action is :address_change(_) | :address_on_file(_))
}

fn World.kind(self, id: Str) -> Kind {
  item = @items.first_where(each => each.id == id) else panic("events name real items")
  @policy.property_types[item.property_type]
}

fn World.concerns(self, named: Text?, item: Item) -> Bool {
  kind = @kind(item.id)
  id = named else return kind != :check
  id == item.id or (kind != :check and kind == @kind(id))
}

fn World.is_dead(self, owner: Str, day: Date) -> Bool {
  @dates(owner, action => action is :death).any(death => death < day)
}

// When something that concerns the item was done in this owner's name.
fn World.owner_dates(self, owner: Str, item: Item) -> List<Date> {
  @dates(owner, action => match action {
    :contact(named) => @concerns(named, item)
    :address_change(_) => @concerns(none, item)
    :deposit(id, _) | :withdrawal(id, _) => @concerns(id, item)
    else => false
  })
}

fn World.interest_dates(self, item: Item) -> List<Date> {
  owners(item).flat_map(owner => {
    by_estate = @dates(owner, action => action is :estate_contact(named) and @concerns(named, item))
    @owner_dates(owner, item).filter(day => not @is_dead(owner, day)) + by_estate
  })
}

// Every trigger sets a deadline, and the earliest one wins. A slip is a trigger like any return.
fn World.clock(self, item: Item, rule: Dormancy) -> DormancyClock? {
  interest = @interest_dates(item)
  addressed = owners(item).filter(owner => not @address_dates(owner).is_empty())
  var triggers = List<(Date, Int)>()
  if rule.trigger is :silence or addressed.is_empty() {
    triggers.push((item.payable_on, rule.months))
  }

  ends_of_waits = addressed.filter_map(owner => {
    returns = @dates(owner, action => action is :returned_mail(_))
      .filter(day => day >= item.opened_on and interest.all(shown => shown < day))
    if @survivors(item).has(owner) { return returns.min() }
    (returns + @dates(owner, action => action is :death)).min()
  })

  if ends_of_waits.size == addressed.size and ends_of_waits.max() is some(day) {
    triggers.push((day, rule.months))
  }

  deaths = @deaths(item)
  if deaths.size == owners(item).size and deaths.max() is some(day) {
    if rule.months_after_death is some(months) { triggers.push((day, months)) }
  }

  clocks = triggers.filter_map(((day, months)) => {
    started_on = try (interest + [day, item.payable_on]).max()
    DormancyClock { started_on, dormant_on: try started_on.plus_months(months) }
  })

  clocks.sorted_by(clock => clock.dormant_on).first()
}

fn World.is_slip(self, owner: Str, returned: Date) -> Bool {
  returns = @dates(owner, action => action is :returned_mail(_))
  @dates(owner, action => action is :mailing(_)).any(mailed => {
    last_day = shift(mailed, 30)
    returned < mailed and last_day < @today and not returns.any(day => mailed <= day <= last_day)
  })
}

fn World.is_lost(self, owner: Str) -> Bool {
  returns =
    @dates(owner, action => action is :returned_mail(_)).filter(day => not @is_slip(owner, day))
  @address_dates(owner).all(moved => returns.any(returned => returned >= shift(moved, 31)))
}

// When the letters to this owner that count went out.
fn World.letters(self, owner: Str, item: Item, rule: NoticeRule, due: Date) -> List<Date> {
  var standing = List<Date>()
  for event in @events {
    if event.action is :handover(id, _, _) and id == item.id { standing.clear() }
    if event.owner != owner { continue }
    if event.action == :final_letter(item.id) { standing.push(event.date) }
    if event.action is :address_change(_) | :address_on_file(_) { standing.clear() }
  }

  standing
    .filter(sent => days_between(sent, due) <= rule.window_days)
    .filter(sent => @interest_dates(item).all(shown => shown < sent))
}

fn World.own_notice(self, owner: Str, item: Item, rule: NoticeRule, due: Date) -> Notice {
  if @letters(owner, item, rule, due).min() is some(sent) {
    return :sent(sent, shift(sent, rule.days))
  }

  if @held(item) < rule.waived_below { return :waived(:small_balance) }
  if @is_lost(owner) and rule.waived_if_unreachable { return :waived(:unreachable_owner) }
  :unsent(shift(due, -rule.window_days), shift(due, -rule.days))
}

fn World.owed(self, item: Item, rule: NoticeRule, due: Date) -> List<Text> {
  @survivors(item).filter(owner => @own_notice(owner, item, rule, due) is :unsent(_, _))
}

// When each survivor who has had a letter was sent their first.
fn World.first_letters(self, item: Item, rule: NoticeRule, due: Date) -> List<Date> {
  @survivors(item).filter_map(owner => @letters(owner, item, rule, due).min())
}

fn World.notice(self, item: Item, rule: NoticeRule, due: Date) -> Notice {
  if not @owed(item, rule, due).is_empty() {
    return :unsent(shift(due, -rule.window_days), shift(due, -rule.days))
  }

  if @first_letters(item, rule, due).max() is some(sent) {
    return :sent(sent, shift(sent, rule.days))
  }

  :waived(if @held(item) < rule.waived_below { :small_balance } else { :unreachable_owner })
}

fn World.status(self, item: Item, law: Jurisdiction, dormant_on: Date, due: Date) -> Status {
  is_dormant = dormant_on <= @today
  is_reportable = is_dormant and due <= walk_to(law.report_due, @today)

  is_owed = not @owed(item, law.notice, due).is_empty()
  letters = @first_letters(item, law.notice, due)
  if not is_owed and not letters.is_empty() {
    if letters.any(sent => days_between(sent, @today) < law.notice.days) { return :in_notice }
    return if is_reportable { :handover } else { :waiting }
  }

  if not is_owed and is_reportable { return :handover }
  if is_owed and days_between(@today, due) <= law.notice.window_days { return :needs_letter }
  if is_dormant { :waiting } else { :active }
}

fn walk_to(annual: AnnualDay, start: Date) -> Date {
  var day = start
  while not falls_on(annual, day) { day = shift(day, 1) }
  day
}

fn falls_on(annual: AnnualDay, day: Date) -> Bool {
  day.month == annual.month
    and (day.day == annual.day or (day.day < annual.day and shift(day, 1).day == 1))
}
