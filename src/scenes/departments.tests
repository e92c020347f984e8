// Departments: who supervises them, and that no two have names that match.
import sql
import tasks
import server/scenarios
import server/test_db
import ./helpers/hotels { open_hotel }
import ./helpers/requests {
  add_department, appoint, hire, outcome, payroll, post_department, rename,
}
import ./helpers/server { refusal_of, with_database_before, with_server }

with scenarios

test "only payroll adds a department, and each has its own name" {
  with_server(() => {
    kitchen = `{"name":"Kitchen"}`
    expect hire("ann").client.post("/departments", kitchen).status() == 403
    expect payroll().post("/departments", kitchen).body == `{"id":1,"name":"Kitchen"}`
    expect payroll().post("/departments", kitchen).text_at("code") == "name_taken"
    expect payroll().post("/departments", `{"name":""}`).status() == 400
  })
}

test "payroll appoints and removes a department's supervisors" {
  with_server(() => {
    (sam, kitchen) = (hire("sam"), add_department("Kitchen"))
    path = "/departments/{kitchen}/supervisors/{sam.id}"
    expect sam.client.put(path, "").status() == 403
    expect payroll().put("/departments/99/supervisors/{sam.id}", "").status() == 404
    expect payroll().put("/departments/{kitchen}/supervisors/99", "").status() == 404

    for _ in 0..2 { appoint(sam, kitchen) }
    expect sam.client.get("/departments").json_at("items.0.supervisor_ids") == "[{sam.id}]"
    expect payroll().delete(path).status() == 204
    expect sam.client.get("/departments").json_at("items.0.supervisor_ids") == "[]"
  })
}

// ## Adding a name

fn department_names() -> List<Text> {
  reply = payroll().get("/departments")
  List.filled_by(reply.int_at("items.size"), i => reply.text_at("items.{i}.name"))
}

test "a department can't be entered again in another case, or with spaces around it" {
  with_server(() => {
    _ = open_hotel()
    for name in ["kitchen", " Kitchen ", "Kitchen "] {
      expect outcome(post_department(name)) == "409 name_taken"
    }

    expect payroll().get("/departments").int_at("items.size") == 3
  })
}

test "a department's name is checked and saved without the white space at its ends" {
  with_server(() => {
    for name in ["   ", "x".repeat(101)] {
      refused = post_department(name)
      expect refused.status() == 400 and refused.text_at("field") == "name"
    }

    added = post_department(" Front Desk ")
    expect added.status() == 201 and added.text_at("name") == "Front Desk"
    expect payroll().get("/departments").text_at("items.0.name") == "Front Desk"
    expect post_department(" {"é".repeat(100)} ").text_at("name") == "é".repeat(100)
  })
}

table Padding | text: Str {
  nothing     | ""
  spaces      | "  "
  controls    | "\t\u{b}\r\n"
  wide        | "\u{a0}\u{3000}"
}

// Spellings are of one name if they have the same number.
table Spelling | text: Str     | number: Int {
  blank        | ""            | 0
  plain        | "Front Desk"  | 1
  lower        | "front desk"  | 1
  upper        | "FRONT DESK"  | 1
  two_spaces   | "Front  Desk" | 2
  accent       | "Café"        | 3
  mixed_accent | "CAFé"        | 3
  upper_accent | "CAFÉ"        | 4
}

test "each name is listed once, as it was first spelled" (
  names: [(Padding, Spelling, Padding); 8],
) {
  with_server(() => {
    var listed = Map<Int, Text>()
    for (before, spelling, after) in names {
      answer = outcome(post_department("{before.text}{spelling.text}{after.text}"))
      if spelling == :blank {
        expect answer == "400"
      } else if listed.has(spelling.number) {
        expect answer == "409 name_taken"
      } else {
        expect answer == "201"
        listed[spelling.number] = spelling.text
      }
    }

    expect department_names() == listed.values()
  })
}

test "of several clerks who enter one department at once, just one adds it" {
  with_server(() => {
    names = ["Kitchen", each("Kitchen", "kitchen"), " KITCHEN "]
    outcomes = tasks.map_index(names.size, i => outcome(post_department(names[i])))
    expect outcomes.sorted() == ["201", "409 name_taken", "409 name_taken"]
    expect department_names().size == 1
  })
}

test "the database itself refuses a twin, by Unicode's white space and the case of A to Z alone" {
  with_server(() => {
    _ = add_department("Kitchen")
    expect refusal_of("insert into department (name) values (' kitchen')")
      .contains("department_named_once")

    // This tries every character.
    changed = test_db.rows("""
      select chr(n), department_key(chr(n)) from generate_series(1, 1114111) n
      where n not between 55296 and 57343 and department_key(chr(n)) <> chr(n) order by n
      """)
    var expected = List<List<Text?>>()
    for n in 1..=0x10_ffff {
      c = Char.of(u32(n)) else continue
      if c.is_space() { expected.push(["{c}", ""]) }
      if c is 'A'..='Z' { expected.push(["{c}", "{c.lower_ascii()}"]) }
    }

    expect changed == expected
  })
}

// ## Changing a name

fn rename_department(id: Int, name: Str) -> Text { outcome(rename("/departments/{id}", name)) }

test "a department's new name may match its own, but not another's" {
  with_server(() => {
    _ = open_hotel()
    expect rename_department(2, " kitchen") == "409 name_taken"
    expect department_names() == ["Kitchen", "Bar", "Desk"]
    for _ in 0..2 { expect rename_department(2, "BAR") == "200" }
    expect department_names() == ["Kitchen", "BAR", "Desk"]
    expect outcome(post_department("bar")) == "409 name_taken"
  })
}

test "of two departments that are given one name at once, just one gets it" {
  with_server(() => {
    _ = open_hotel()
    names = ["Grill", each("grill", "Grill")]
    outcomes = tasks.map_index(2, i => rename_department(i + 1, names[i]))
    expect outcomes.sorted() == ["200", "409 name_taken"]
    expect department_names()
      == if outcomes[0] == "200" {
        [names[0], "Bar", "Desk"]
      } else {
        ["Kitchen", names[1], "Desk"]
      }
  })
}

test "of a renaming and a new department with one name at once, just one happens" {
  with_server(() => {
    _ = open_hotel()
    outcomes =
      tasks.all(() => rename_department(2, "Grill"), () => outcome(post_department("grill")))
    expect outcomes is ("200", "409 name_taken") | ("409 name_taken", "201")
    expect department_names().count(name => name.lower_ascii() == "grill") == 1
  })
}

// ## Twins from before matching names were refused

fn with_old_departments(insert: Sql, scene: fn()) {
  with_database_before("create unique index department_named_once", [insert], scene)
}

test "a database that has twin departments opens, keeps their names and takes no more" {
  old: Sql = """
    insert into department (name)
    values ('Kitchen '), ('kitchen'), ('Kitchen'), ('   '), (' '), (chr(160) || 'Bar' || chr(9))
    """
  with_old_departments(old, () => {
    for name in ["Kitchen", "kitchen", "KITCHEN", "bar"] {
      expect outcome(post_department(name)) == "409 name_taken"
    }

    expect post_department("   ").status() == 400
    expect post_department("Patio").status() == 201
    expect department_names()
      == ["Kitchen ", "kitchen", "Kitchen", "   ", " ", "\u{a0}Bar\t", "Patio"]
  })
}

test "a name that older departments share is taken until the last of them is renamed" {
  with_old_departments("insert into department (name) values ('Kitchen'), ('kitchen ')", () => {
    (first, second) = each((1, 2), (2, 1))
    expect rename_department(first, "Bakery") == "200"
    expect outcome(post_department("KITCHEN")) == "409 name_taken"
    expect rename_department(first, "KITCHEN") == "409 name_taken"
    expect rename_department(second, "Pantry") == "200"
    expect outcome(post_department("KITCHEN")) == "201"
    for name in ["pantry", "bakery"] { expect outcome(post_department(name)) == "409 name_taken" }
  })
}

test "an older twin can't be given any spelling of the name that it shares" {
  with_old_departments("insert into department (name) values ('Kitchen'), ('kitchen ')", () => {
    for id in 1..=2 {
      for name in ["Kitchen", "kitchen ", "KITCHEN"] {
        expect rename_department(id, name) == "409 name_taken"
      }
    }

    expect refusal_of("insert into department (name) values ('kitchen ')")
      .contains("department_named_once")
    expect refusal_of("update department set name = 'KITCHEN' where id = 2")
      .contains("department_named_once")
    expect department_names() == ["Kitchen", "kitchen "]
  })
}

type OldDepartment = Int where 0 <= it < 5

// A step renames that department, or adds one if it has none.
test "a name is refused just when another department has it, whatever was renamed before" (
  steps: [(OldDepartment?, Padding, Spelling); 10],
) {
  old: Sql = """
    insert into department (name)
    values ('Front Desk'), ('front desk '), ('FRONT DESK'), (' '), ('  ')
    """
  with_old_departments(old, () => {
    var names: List<Text> = ["Front Desk", "front desk ", "FRONT DESK", " ", "  "]
    var numbers: List<Int> = [1, 1, 1, 0, 0]
    for (renamed, padding, spelling) in steps {
      sent = "{padding.text}{spelling.text}{padding.text}"
      answer = if renamed is some(i) {
        rename_department(i + 1, sent)
      } else {
        outcome(post_department(sent))
      }

      var others = copy numbers
      if renamed is some(i) { _ = others.remove(i) }
      if spelling == :blank {
        expect answer == "400"
      } else if others.has(spelling.number) {
        expect answer == "409 name_taken"
      } else if renamed is some(i) {
        expect answer == "200"
        names[i] = spelling.text
        numbers[i] = spelling.number
      } else {
        expect answer == "201"
        names.push(spelling.text)
        numbers.push(spelling.number)
      }
    }

    expect department_names() == names
  })
}
