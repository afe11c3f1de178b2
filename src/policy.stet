// What the controller says the law is: periods, report dates and notice rules.
import json { Json }
import time { Date }
import ./calendar { AnnualDay }
import ./money { Amount }

// Each of the controller's property types, such as payroll or savings, is of one of these kinds.
pub type Kind = check | deposit | credit

pub type Months = Int where it >= 1
pub type Days = Int where it >= 0

// Whether silence alone runs a clock, or mail to an owner with an address has to come back first.
pub type Trigger = silence | returned_mail

pub data Dormancy {
  months: Months,
  months_after_death: Months? = none,
  trigger: Trigger = :silence,
}

pub data NoticeRule {
  days: Days,                           // from a final letter to the earliest handover
  window_days: Days,                    // how long before a report is due its letters may go out
  waived_below: Amount = 0,             // a smaller balance needs no letter
  waived_if_unreachable: Bool = false,  // nor does an owner with no working address
} where days <= window_days, "days can't be more than window_days"

pub data Jurisdiction {
  cutoff: AnnualDay,  // a report takes what was dormant by this day
  report_due: AnnualDay,
  notice: NoticeRule,
  dormancy: Map<Text, Dormancy>,  // by property type
  exempt: List<Text> = [],        // property types that are never handed over
} where exempt.all(name => not dormancy.has(name)), "an exempt type can't have a dormancy period"

pub data Policy {
  home: Text,  // the jurisdiction where the company is incorporated
  property_types: Map<Text, Kind>,
  jurisdictions: Map<Text, Jurisdiction>,
} where jurisdictions.has(home), "home has to be one of the jurisdictions"

pub Policy is Json

// The due date of the first report that takes an item which becomes dormant on this day.
internal fn Jurisdiction.first_report_for(self, dormant_on: Date) -> Date {
  claim if succeeds { result >= dormant_on }
  claim if succeeds { @is_first_report_for(dormant_on, result) }

  @report_due.first_on_or_after(@cutoff.first_on_or_after(dormant_on))
}

// The due date of the next report. A report that's due today is still the next one.
internal fn Jurisdiction.next_report(self, today: Date) -> Date {
  claim if succeeds {
    every due: Date { (due <= result) == @has_come_up(due, today) }
  }

  @report_due.first_on_or_after(today)
}

internal spec fn Jurisdiction.is_first_report_for(self, dormant_on: Date, due: Date) -> Bool {
  opaque
  any cutoff: Date {
    @cutoff.is_first_from(dormant_on, cutoff) and @report_due.is_first_from(cutoff, due)
  }
}

// No other report is still to be made before the one that's due on this day.
internal spec fn Jurisdiction.has_come_up(self, due: Date, today: Date) -> Bool {
  opaque
  not @report_due.falls_between(today, due)
}
