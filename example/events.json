{
  "notices": [
    {"team": "ads", "sent": "2026-11-02"},
    {"team": "maps", "sent": "2026-11-02"},
    {"team": "payroll", "sent": "2026-12-14"}
  ],
  "replacements": [
    {"name": "search-v2", "released": "2026-11-16"}
  ],
  "objections": [
    {"team": "maps", "raised": "2026-11-20", "reason": "v2 has no paging", "resolved": "2026-12-04"}
  ],
  "extensions": [
    {"team": "maps", "granted": "2026-12-04", "through": "2027-01-31"}
  ]
}
