import ./testing/samples { day, payment }

fn books_with(debt: Debt, payments: [Payment]) -> Books {
  var books = Books.new()
  books.charge(:invoice("A"), debt)
  for each in payments {
    books.receive(each)
    books.apply(each.id, :invoice("A"))
  }

  books
}

test "a debt takes what it needs, and the rest stays unapplied" {
  debt = Debt { date: day(5), due: day(35), amount: 100 }
  books = books_with(debt, [payment("P", 1, 60), payment("Q", 9, 60)])
  expect books.applications == [
    Application { payment: "P", debt: :invoice("A"), date: day(5), amount: 60 },
    Application { payment: "Q", debt: :invoice("A"), date: day(9), amount: 40 },
  ]
  expect books.funds["P"].unapplied == 0 and books.funds["Q"].unapplied == 20
  expect books.debts[:invoice("A")].owed == 0
}
