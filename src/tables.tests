import ./in_memory { name }
import ./links

const shop = """
  orders.coupon -> coupons.code optional
  orders.customer_id -> customers.id
  items.order_id -> shop.sales.id
  customers (name, id)
  """

fn tables_of(description: Str) -> Tables {
  Tables(links.parse(description), Column { table: name("customers"), name: "id" })
}

fn Tables.id(edit self, text: Str) -> TableId { @find(name(text)) else panic("it's described") }

test "a table is found whatever its case, and its schema unless the description has one" {
  var tables = tables_of(shop)
  expect tables.find(name("public.Orders")) is not none
  expect tables.find(name("shop.sales")) is not none
  expect tables.find(name(each("other.sales", "orders.other"))) is none
  expect tables.find(name("sales")) fails :no_schema(name("shop.sales"), name("sales"))
}

test "two tables are never taken for one" {
  var tables = tables_of(shop)
  expect tables.id("a.orders") == tables.id("a.orders")
  expect tables.find(name("b.orders")) fails :two_tables(
    name("orders"),
    name("a.orders"),
    name("b.orders"),
  )

  tables = tables_of("orders.id -> a.orders.id")
  expect tables.find(name("a.orders")) fails :two_names(name("orders"), name("a.orders"))
}

test "parents have to come first" {
  var tables = tables_of(shop)
  for table in ["customers", "coupons", "customers", "orders"] {
    tables.begin_rows(tables.id(table))
  }

  expect tables.begin_rows(tables.id("coupons")) fails :parent_after_child(
    name("coupons"),
    name("orders"),
  )
}

test "a layout follows the INSERT's columns, or else the description's" {
  var tables = tables_of(shop)
  customers = tables.id("customers")
  orders = tables.id("orders")
  expect tables.layout(customers, none)
    == Layout { width: 2, sample_at: 1, keys: [KeyAt { position: 1, column: 1 }], references: [] }

  expect tables.layout(customers, ["ID"]).sample_at == 0
  expect tables.layout(orders, ["customer_id", "id", "coupon"]).references == [
    ReferenceAt { position: 0, target: 1, is_optional: false, is_to_own_table: false },
    ReferenceAt { position: 2, target: 0, is_optional: true, is_to_own_table: false },
  ]

  expect tables.layout(orders, none) fails :unknown_columns(_)
  expect tables.layout(orders, ["customer_id"]) fails :missing_column(_)
  expect tables.layout(customers, ["id", "Id"]) fails :repeated_column(_)
}
