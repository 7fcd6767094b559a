fn describe(link: Link) -> Text {
  "{link.from.text()} {if link.is_optional { "may" } else { "must" }} {link.to.text()}"
}

test "a description has links, column orders and comments" {
  description = parse("""
    # The shop's tables
    Orders.customer_id -> public.customers.id

    orders."Coupon #"->coupons.code OPTIONAL  # It's often NULL.
    items.order_id -> orders.id required
    orders (id, customer_id, "Coupon #")
    """)

  expect description.links.map(describe) == [
    "orders.customer_id must public.customers.id",
    "orders.coupon # may coupons.code",
    "items.order_id must orders.id",
  ]

  expect description.column_orders.get(TableName { parts: ["orders"] })
    == ["id", "customer_id", "coupon #"]
}

test "a column can be unchecked, whatever it's called" {
  description = parse("""
    Shop."My reviews".Author UNCHECKED  # They're anonymous.
    unchecked.unchecked unchecked
    unchecked.unchecked unchecked
    """)

  expect description.unchecked.map(column => column.text())
    == ["shop.my reviews.author", "unchecked.unchecked"]

  line = each("a unchecked", "a.b unchecked c", "a.b -> c.d unchecked", "a.b unchecked -> c.d")
  expect parse(line) fails BadLine { line: 1, mistake: :syntax }
}

test "a nocase column needs a link that ends at it, on any line" {
  link = "a.b -> Shop.c.\"D\""
  nocase = "shop.\"C\".d NOCASE  # It's an address."
  expect parse(each("{link}\n{nocase}", "{nocase}\n{link}\n{nocase}")).nocase.keys()
    == [Column { table: TableName { parts: ["shop", "c"] }, name: "d" }]

  column = each("a.b", "shop.c.b", "c.d")
  expect parse("\n{column} nocase\n{link}") fails BadLine { line: 2, mistake: :unused_nocase }
  line = each("a nocase", "a.b nocase c", "a.b -> c.d nocase")
  expect parse(line) fails BadLine { line: 1, mistake: :syntax }
}

test "a table can be marked empty, whatever it's called and however often" {
  description = parse("""
    Shop."Web sessions" EMPTY  # Nobody needs them.
    empty empty
    "Empty" empty
    """)

  expect description.emptied.keys().map(table => table.text()) == ["shop.web sessions", "empty"]
  line = each("empty", "a empty b", "a, b empty", "a (b) empty", "a.b -> c.d empty")
  expect parse(line) fails BadLine { line: 1, mistake: :syntax }
}

test "a line that can't be read is named" {
  line = each("a.b", "a -> b.c", "a.b -> c", "a.b -> c.d maybe", "a (b", "a (b) c", `"a.b -> c.d`)
  expect parse("\n{line}") fails BadLine { line: 2, mistake: :syntax }
}

test "lines that contradict each other are refused" {
  expect parse("a.b -> c.d\nA.B -> e.f") fails BadLine { line: 2, mistake: :linked_twice }
  expect parse("a (b)\na (c)") fails BadLine { line: 2, mistake: :listed_twice }
  expect parse("a.b -> c.d optional\ne.f -> a.b") fails BadLine { line: 2, mistake: :optional_key }
  expect parse("e.f -> a.b\na.b -> c.d optional") fails BadLine { line: 2, mistake: :optional_key }
}

test "a column is named with its table" {
  expect parse_column("Shop.Customers.ID")?.text() == "shop.customers.id"
  expect parse_column(each("customers", "customers.id x", "")) is none
}

test "a link is written as a line of the file, with quotes only where it needs them" {
  line = each(
    "shop.orders.customer_id -> customers.id",
    `"order lines"."2nd" -> "a.b"."say ""#""" optional`,
    "optional.e -> u.optional",
  )

  expect parse(line).links.map(link => link.line()) == [line]
}

test "any name on one line is read back as it was written" (text: Text, is_optional: Bool) {
  name = names.decode_name(text.replace("\n", "").lower_ascii())
  table = TableName { parts: [name] }
  link = Link { from: Column { table, name }, to: Column { table, name: "{name}2" }, is_optional }
  expect parse(link.line()).links == [link]
}
