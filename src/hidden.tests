// MySQL runs the code in a comment such as /*!50003 … */, and that code can have comments too.
import server/scenarios { CommandResult }
import ./running { modes, slim, slim_as_dumped }

test "a trigger that has a comment in it is copied" with scenarios {
  dump = """
    CREATE TABLE `audit_log` (`id` int);
    INSERT INTO `audit_log` VALUES (1),(2);
    CREATE TABLE `customers` (`id` int);
    INSERT INTO `customers` VALUES (1),(2);
    DELIMITER ;;
    /*!50003 CREATE*/ /*!50017 DEFINER=`root`@`%`*/ /*!50003 TRIGGER `t` AFTER INSERT ON `customers` FOR EACH ROW BEGIN
      /* log it */
      INSERT INTO audit_log VALUES (NEW.id);
      /* and tidy up */
      IF NEW.id > 9 THEN
        UPDATE audit_log SET id = 0 WHERE id < 9;
      END IF;
    END */;;
    DELIMITER ;

    """

  expect slim(dump, "audit_log empty\n", "--dialect mysql {each(modes)}") == CommandResult {
    stdout: dump.replace("INSERT INTO `audit_log` VALUES (1),(2);\n", "").replace(",(2)", ""),
  }
}

test "a DELETE is refused by its table's name, even after a comment in a comment" with scenarios {
  dump = """
    INSERT INTO `customers` (`id`) VALUES (2);
    /*!40000 /* tidy up */ DELETE FROM customers WHERE id = 1 */;

    """

  outcome = slim(dump, "", "--dialect mysql {each(modes)}")
  expect (outcome.exit_code, outcome.stdout) == (1, "")
  expect outcome.stderr.contains("rows of customers")
}

const comments: [Str] = [
  "",
  "/* a */",
  "/**//* it's; /* b */",
  "/*+ NO_ICP(orders) */",
  "/*!40001 */",
  "-- it's */ a\n",
  "# /* a\n",
]

// Each space in these is inside a comment that MySQL runs. An underscore stands for another space.
const routines: [Str] = [
  "/*!50003_CREATE*/_/*!50003 TRIGGER_t_AFTER_INSERT_ON_customers_FOR_EACH_ROW BEGIN "
    + "INSERT INTO orders_VALUES_(2,_'*/'); IF_NEW.id_>_9_THEN UPDATE orders_SET_c_=_2; END_IF; "
    + "DELETE_FROM_customers; END */",
  "/*!50003_CREATE*/_/*!50003_TRIGGER_t_BEFORE_DELETE_ON_customers_FOR_EACH_ROW DELETE FROM_orders */",
  "/*!50106_CREATE*/_/*!50106_EVENT_e_ON_SCHEDULE_EVERY_1_DAY_DO BEGIN TRUNCATE orders; END */_",
]

const changes: [Str] = [
  "/*!40000 DELETE FROM customers */",
  "/*!40000 INSERT INTO orders_VALUES_(1,_2) */",
  "/*!40000 */_INSERT_INTO_orders_VALUES_(1,_2)",
  "/*!40000 /*!40000_UPDATE_orders_SET_c_=_2_*/ */",
  "/*!99999_CREATE_TRIGGER t */_DELETE_FROM_customers",
  "/*!40000 ALTER TABLE orders MODIFY_c_int_FIRST */",
  "/*!40000 CREATE TABLE_IF_NOT_EXISTS_orders (c_int,_id_int) */",
  "/*!40000 USE archive */",
]

// Puts a comment at one of the statement's spaces, and the statement among a table's rows.
fn with_comment(statement: Str) -> Text {
  var words = statement.words().map(word => word.replace("_", " "))
  words.insert(each(1..words.size), each(comments))
  """
    CREATE TABLE orders (id int, c int);
    INSERT INTO customers (id) VALUES (1);
    INSERT INTO orders VALUES (1, 1);
    DELIMITER ;;
    {words.join(" ")};;
    DELIMITER ;
    INSERT INTO orders VALUES (2, 1), (3, 2);

    """
}

test "a trigger or an event is copied, with any comment anywhere in it" with scenarios {
  dump = with_comment(each(routines))
  expect slim(dump, "orders.c -> customers.id", "--dialect mysql {each(modes)}")
    == CommandResult { stdout: dump.replace(", (3, 2)", "") }
}

test "code that runs during the load is checked, with any comment anywhere in it" with scenarios {
  outcome = slim(with_comment(each(changes)), "orders.c -> customers.id", "--dialect mysql")
  expect (outcome.exit_code, outcome.stdout) == (1, "")
}

test "a key and a NOT NULL in such comments give a required link" with scenarios {
  dump = """
    CREATE TABLE `orders` (`id` int, `customer_id` int /*!50000 NOT NULL */);
    INSERT INTO `orders` VALUES (10,1),(11,2),(12,4);
    CREATE TABLE `customers` (`id` int NOT NULL, PRIMARY KEY (`id`));
    INSERT INTO `customers` VALUES (1),(2),(4);
    /*!40000 ALTER TABLE `orders` ADD FOREIGN KEY (`customer_id`) REFERENCES `customers` (`id`) */;

    """

  expect slim_as_dumped(dump, dialect: :mysql) == CommandResult {
    stdout: dump.replace("(11,2),", "").replace("(2),", ""),
    stderr: "orders.customer_id -> customers.id\n",
  }
}
