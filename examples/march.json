{
  "start": "2027-03-01",
  "factories": [
    {"name": "Bình Dương", "presses": 3, "closed": ["2027-03-07", "2027-03-14"]},
    {"name": "Đồng Nai", "presses": 4, "closed": ["2027-03-07", "2027-03-14"]},
    {"name": "Hải Phòng", "presses": 2, "closed": ["2027-03-07", "2027-03-14"]}
  ],
  "transfer_times": [
    {"between": ["Bình Dương", "Đồng Nai"], "days": 1},
    {"between": ["Bình Dương", "Hải Phòng"], "days": 4},
    {"between": ["Đồng Nai", "Hải Phòng"], "days": 4}
  ],
  "pairs_per_day": {"38": 220, "39": 220, "40": 200, "41": 200, "42": 180},
  "molds": [
    {"id": "38-a", "size": "38", "factory": "Bình Dương"},
    {"id": "39-a", "size": "39", "factory": "Bình Dương"},
    {"id": "39-b", "size": "39", "factory": "Đồng Nai"},
    {"id": "40-a", "size": "40", "factory": "Bình Dương"},
    {"id": "40-b", "size": "40", "factory": "Đồng Nai"},
    {"id": "41-a", "size": "41", "factory": "Đồng Nai"},
    {"id": "41-b", "size": "41", "factory": "Hải Phòng"},
    {"id": "42-a", "size": "42", "factory": "Đồng Nai"}
  ],
  "orders": [
    {"id": "PO-101", "customer": "Northtrail", "factory": "Bình Dương", "priority": 1,
     "ship_date": "2027-03-13", "cartons": 300, "assortment": {"38": 3, "39": 5, "40": 4}},
    {"id": "PO-102", "customer": "Kestrel", "factory": "Đồng Nai", "priority": 2,
     "ship_date": "2027-03-16", "cartons": 320, "assortment": {"39": 2, "40": 3, "41": 4, "42": 3}},
    {"id": "PO-103", "customer": "Kestrel", "factory": "Hải Phòng", "priority": 3,
     "ship_date": "2027-03-20", "cartons": 400, "assortment": {"41": 6, "42": 6}},
    {"id": "PO-104", "customer": "Marlow", "factory": "Đồng Nai", "priority": 4,
     "ship_date": "2027-03-18", "cartons": 250, "assortment": {"38": 6, "39": 6}}
  ]
}
