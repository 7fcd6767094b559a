import ./in_memory { name }
import ./links

fn chosen(wanted: Str, in_dump: Str, lines: Str = "") -> Text? {
  spellings = Spellings(in_dump.words().map(name), links.parse(lines), name("customers"))
  spellings.choose(name(wanted))?.table.text()
}

test "a table is spelled as the user does" {
  expect chosen("public.Customers", "public.Customers") == "customers"
  expect chosen("a.orders", "a.orders", each("orders.b -> c.d", "c.d -> orders.b", "orders (b)"))
    == "orders"

  expect chosen("orders", "a.orders", "a.orders.b -> c.d") == "a.orders"
  expect chosen("a.orders", "a.orders b.orders", "b.orders.b -> c.d") == "a.orders"
  expect chosen("orders", "orders", "a.orders (b)") == "orders"
}

test "any other table has the dump's shortest name, in lower case" {
  expect chosen(each("a.Orders", "orders"), "a.Orders") == "a.orders"
  expect chosen(each("a.orders", "orders"), "a.orders orders") == "orders"
  expect chosen("a.Orders", "") == "a.orders"
}

test "a name that could mean two tables has no spelling" {
  expect chosen("orders", "a.orders b.orders", each("", "a.orders.b -> c.d")) is none
}

test "a name with a schema means only the table that the dump has there" {
  spellings = Spellings([name("a.customers")], links.parse(""), name("customers"))
  own = each("customers", "a.customers", "b.customers", "orders")
  expect spellings.may_mean(name(own), name("customers")) == (own is "customers" | "a.customers")
}
