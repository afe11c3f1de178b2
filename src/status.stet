// What the company has to do about an item today.
import time { Date }
import ./clock { DormancyClock }
import ./notice { Notice }

// In order of urgency.
pub type Status =
  | handover      // It belongs in the next report.
  | needs_letter  // Its final letter can go out now.
  | in_notice     // Its owner still has time to answer that letter.
  | waiting       // It's dormant or has had its notice, but it's too soon for the next step.
  | active
  | exempt  // Its jurisdiction never takes this type of property.
  | closed  // Nothing is held.

// An item's way to a report.
pub data Timeline { clock: DormancyClock, report_due: Date, notice: Notice }

internal fn Timeline.status(self, today: Date, next_report: Date) -> Status {
  // An item is listed just when it's dormant, its report has come up, and its notice is done.
  claim (result is :handover)
    == (@clock.dormant_on <= today
      and @report_due <= next_report
      and (@notice is :waived(_) or (@notice is :sent(_, ends_on) and ends_on <= today)))

  is_dormant = @clock.dormant_on <= today
  is_reportable = is_dormant and @report_due <= next_report
  match @notice {
    :unsent(send_from, _) if today >= send_from => :needs_letter
    :sent(_, ends_on) if today < ends_on => :in_notice
    :sent(_, _) | :waived(_) if is_reportable => :handover
    :sent(_, _) => :waiting
    :unsent(_, _) | :waived(_) => if is_dormant { :waiting } else { :active }
  }
}
