{
  "terms": {
    "pay_order": ["return_fees_first", "late_fees_first", "oldest_first"],
    "late_fee": { "grace_days": 5, "flat": 10.00, "percent": 1.5, "repeat_days": 30 },
    "return_fee": 25.00
  },
  "invoices": [
    { "id": "INV-1", "issued": "2025-01-02", "due": "2025-02-01", "amount": 1000.00,
      "discount": { "percent": 2, "deadline": "2025-01-12" } },
    { "id": "INV-2", "issued": "2025-01-15", "due": "2025-02-14", "amount": 1500.00,
      "discount": { "percent": 2, "deadline": "2025-01-25" } }
  ],
  "payments": [
    { "id": "CHK-101", "received": "2025-01-10", "amount": 980.00 },
    { "id": "CHK-102", "received": "2025-01-24", "amount": 1470.00 }
  ]
}
