// MySQL runs the code in a comment such as /*!50003 … */, and that code can have comments too.
import server/scenarios { CommandResult }
import ./running { modes, slim }

test "a trigger that has a comment in it is copied" with scenarios {
  dump = """
    CREATE TABLE `audit_log` (`id` int);
    INSERT INTO `audit_log` VALUES (1),(2);
    CREATE TABLE `customers` (`id` int);
    INSERT INTO `customers` VALUES (1),(2);
    DELIMITER ;;
    /*!50003 CREATE*/ /*!50017 DEFINER=`root`@`%`*/ /*!50003 TRIGGER `t` AFTER INSERT ON `customers` FOR EACH ROW BEGIN
      /* log it */
      INSERT INTO audit_log VALUES (NEW.id);
      /* and tidy up */
      IF NEW.id > 9 THEN
        UPDATE audit_log SET id = 0 WHERE id < 9;
      END IF;
    END */;;
    DELIMITER ;

    """

  expect slim("--dialect mysql {each(modes)}", "audit_log empty\n", dump) == CommandResult {
    stdout: dump.replace("INSERT INTO `audit_log` VALUES (1),(2);\n", "").replace(",(2)", ""),
  }
}

test "a DELETE is refused by its table's name, even after a comment in a comment" with scenarios {
  dump = """
    INSERT INTO `customers` (`id`) VALUES (2);
    /*!40000 /* tidy up */ DELETE FROM customers WHERE id = 1 */;

    """

  outcome = slim("--dialect mysql {each(modes)}", "", dump)
  expect (outcome.exit_code, outcome.stdout) == (1, "")
  expect outcome.stderr.contains("rows of customers")
}
