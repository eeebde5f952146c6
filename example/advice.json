[{ "payment": "CHK-102", "pays": [{ "invoice": "INV-2" }] }]
