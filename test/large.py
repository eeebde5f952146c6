#!/usr/bin/env python3
"""Returns the first of 50,000 payments, which moves every later one to another invoice.

Then advice for every payment moves them all back, and the late fee that's left is waived.
"""
import datetime
import json
import os
import re
import subprocess

COUNT = 50_000
PER_DAY = 10


def day(number):
    return str(datetime.date(2005, 1, 1) + datetime.timedelta(days=number))


def run(*arguments):
    return subprocess.run(
        [os.environ["PROGRAM"], *arguments], check=True, stdout=subprocess.PIPE, text=True
    ).stdout


# Each invoice is paid on the day that it's due, and the last is due on the last day but one.
dates = [day(i // PER_DAY) for i in range(COUNT)]
last_day = day(COUNT // PER_DAY)
with open("account.json", "w") as file:
    json.dump({
        "terms": {"pay_order": ["invoices_first"], "late_fee": {"flat": 1}, "return_fee": 25},
        "invoices": [{"id": f"I{i}", "issued": d, "due": d, "amount": 100} for i, d in enumerate(dates)],
        "payments": [{"id": f"P{i}", "received": d, "amount": 100} for i, d in enumerate(dates)],
    }, file)

posted = run("post", "ledger.json", "account.json", "--on", last_day)
assert posted.endswith(": 0.00 owed (was 0.00), 0.00 unapplied (was 0.00).\n")

# Now the last invoice of each day is paid a day late, and draws a fee.
owed = 100 + 25 + COUNT // PER_DAY
returned = run("return", "ledger.json", "P0", "--on", last_day)
assert returned.endswith(f": {owed}.00 owed (was 0.00), 0.00 unapplied (was 0.00).\n")
assert returned.count("reverses") == COUNT + 1

assert run("show", "ledger.json").endswith(f": {owed}.00 owed, 0.00 unapplied.\n")

with open("advice.json", "w") as file:
    json.dump([{"payment": f"P{i}", "pays": [{"invoice": f"I{i}"}]} for i in range(COUNT)], file)

# Only the first invoice is left unpaid, with its one late fee.
advised = run("remit", "ledger.json", "advice.json", "--on", last_day)
assert advised.endswith(f": 126.00 owed (was {owed}.00), 0.00 unapplied (was 0.00).\n")

fee = re.findall(r"^Entry (\d+) charges 1.00 as the late fee of \S+ on I0:$", advised, re.M)[0]
waived = run("waive", "ledger.json", fee, "--on", last_day)
assert waived.endswith(": 125.00 owed (was 126.00), 0.00 unapplied (was 0.00).\n")
