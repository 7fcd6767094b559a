// A foreign key may name a table in another schema, which the dump doesn't have.
import server/scenarios { CommandResult }
import ./running { modes, named, slim }

test "a key to another schema's table needs no link, and gets none" with scenarios {
  dump = """
    CREATE TABLE public.notes (id integer NOT NULL, author integer NOT NULL, editor integer);
    CREATE TABLE public.posts (id integer NOT NULL, user_id integer NOT NULL);
    CREATE TABLE public.users (id integer NOT NULL);
    INSERT INTO public.notes VALUES (10, 501, NULL);
    INSERT INTO public.notes VALUES (11, 1, 502);
    INSERT INTO public.posts VALUES (20, 1);
    INSERT INTO public.posts VALUES (21, 2);
    INSERT INTO public.users VALUES (1);
    INSERT INTO public.users VALUES (2);
    ALTER TABLE ONLY public.notes ADD CONSTRAINT a FOREIGN KEY (author) REFERENCES auth.users(id);
    ALTER TABLE ONLY public.notes ADD CONSTRAINT e FOREIGN KEY (editor) REFERENCES auth.users(id);
    ALTER TABLE ONLY public.posts ADD CONSTRAINT u FOREIGN KEY (user_id) REFERENCES public.users(id);

    """

  expect slim("--as-dumped", "", dump, "users.id") == CommandResult {
    stdout: dump
      .replace("INSERT INTO public.posts VALUES (21, 2);\n", "")
      .replace("INSERT INTO public.users VALUES (2);\n", ""),
    stderr: "public.posts.user_id -> users.id\n",
  }
}

test "a key with a schema is named if the dump gives its table none" with scenarios {
  dump = """
    CREATE TABLE `notes` (`id` int NOT NULL, `author` int NOT NULL, CONSTRAINT `a` FOREIGN KEY (`author`) REFERENCES `auth`.`users` (`id`));
    INSERT INTO `notes` VALUES (10,501),(11,1);
    CREATE TABLE `users` (`id` int NOT NULL, PRIMARY KEY (`id`));
    INSERT INTO `users` VALUES (1);

    """

  expect slim("--dialect mysql {each(modes)}", "", dump, "users.id") == CommandResult {
    exit_code: 1,
    stdout: dump,
    stderr: named("notes.author refers to auth.users (id)"),
  }
}
