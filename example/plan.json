{
  "feature": "search-v1",
  "stages": [
    {"name": "announced", "kind": "announcement", "notice_days": 0},
    {"name": "warnings", "kind": "warning", "notice_days": 7},
    {"name": "one-hour outage", "kind": "trial_outage", "notice_days": 21},
    {"name": "one-day outage", "kind": "trial_outage", "notice_days": 30, "quiet_days": 3},
    {"name": "removal", "kind": "removal", "notice_days": 45, "quiet_days": 10}
  ],
  "teams": ["payroll"],
  "gone_quiet_days": 5
}
