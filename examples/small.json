{
  "start": "2027-03-01",
  "factories": [
    {"name": "Bình Dương", "presses": 2},
    {"name": "Đồng Nai", "presses": 2, "closed": ["2027-03-07"]}
  ],
  "transfer_times": [{"between": ["Bình Dương", "Đồng Nai"], "days": 1}],
  "pairs_per_day": {"41": 120, "42": 120},
  "molds": [
    {"id": "41-a", "size": "41", "factory": "Bình Dương"},
    {"id": "41-b", "size": "41", "factory": "Đồng Nai"},
    {"id": "42-a", "size": "42", "factory": "Bình Dương"}
  ],
  "orders": [
    {"id": "PO-1", "customer": "Northtrail", "factory": "Bình Dương", "priority": 1,
     "ship_date": "2027-03-05", "cartons": 60, "assortment": {"41": 6, "42": 6}},
    {"id": "PO-2", "customer": "Kestrel", "factory": "Đồng Nai", "priority": 2,
     "ship_date": "2027-03-09", "cartons": 100, "assortment": {"41": 6, "42": 6}}
  ]
}
