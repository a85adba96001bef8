// Giving an account its name. The history credits people by name, so no two may have the same one.
import calls
import unicode
import ./state { State, UserName }

const max_name_length = 100  // as UserName has it

// Refuses a name that's taken. The account may keep the one that it has.
pub fn give(edit db: State, id: Str, name: UserName) {
  // UserName refuses spaces alone, but not the characters that have no width.
  if name.chars.all(it => it.is_space() or unicode.is_default_ignorable(it)) {
    fail calls.invalid("Enter a name.", field: "name")
  }

  db.names.remove(id)
  if db.accounts_named(name) != 0 {
    fail calls.invalid("Another account already has that name.", field: "name")
  }

  db.names.insert(id, name)
}

// A name that's taken gets the first free number.
pub fn give_or_number(edit db: State, id: Str, name: UserName) {
  db.names.remove(id)
  var free = copy name, number = 1
  while db.accounts_named(free) != 0 {
    number += 1
    free = numbered(name, number)
  }

  db.names.insert(id, free)
}

// A long name loses its end to make room.
fn numbered(name: Str, number: Int) -> UserName {
  ending: Text = " {number}"
  start = unicode.trim(name).first_chars(max_name_length - ending.size)
  UserName.of("{start}{ending}") else panic("it was cut to fit")
}
