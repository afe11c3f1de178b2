{
  "home": "North",
  "property_types": {
    "payroll": "check",
    "vendor_check": "check",
    "savings": "deposit",
    "store_credit": "credit"
  },
  "jurisdictions": {
    "North": {
      "cutoff": "06-30",
      "report_due": "10-31",
      "notice": { "days": 60, "window_days": 180 },
      "dormancy": {
        "payroll": { "months": 12 },
        "vendor_check": { "months": 36 },
        "savings": { "months": 36, "months_after_death": 24 },
        "store_credit": { "months": 36 }
      }
    },
    "South": {
      "cutoff": "12-31",
      "report_due": "03-01",
      "notice": { "days": 30, "window_days": 120, "waived_below": 50.00, "waived_if_unreachable": true },
      "dormancy": {
        "payroll": { "months": 12 },
        "vendor_check": { "months": 60 },
        "savings": { "months": 36, "months_after_death": 24, "trigger": "returned_mail" }
      },
      "exempt": ["store_credit"]
    }
  }
}
