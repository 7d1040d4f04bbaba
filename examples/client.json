{
  "vehicles": ["Fiesta", "Golf", "Mini"],
  "policies": [
    {"id": "P1", "vehicle": "Fiesta", "first_day": "2018-03-01", "last_day": "2022-02-28"},
    {"id": "P2", "vehicle": "Golf", "first_day": "2022-03-01", "last_day": "2027-02-28",
     "bonus_from": "Fiesta", "protected": true},
    {"id": "P3", "vehicle": "Mini", "first_day": "2021-06-01", "last_day": "2023-05-31"},
    {"id": "P4", "vehicle": "Mini", "first_day": "2025-09-01", "last_day": "2027-08-31"}
  ],
  "claims": [
    {"id": "C1", "vehicle": "Fiesta", "date": "2020-11-12", "fault": "undecided",
     "cost": 1850.40, "recoveries": [1000, 850.40]},
    {"id": "C2", "vehicle": "Golf", "date": "2024-07-19", "fault": "at_fault", "cost": 3200},
    {"id": "C3", "vehicle": "Golf", "date": "2026-10-02", "fault": "undecided"},
    {"id": "C4", "vehicle": "Mini", "date": "2026-11-20", "fault": "not_at_fault",
     "kind": "theft", "recovery_pending": true}
  ]
}
