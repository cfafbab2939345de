// Which dispatch connection may publish for each name: the one that signed in last.
import tasks
import ./request { Owner }

const signed_in = tasks.Notify.new()

// This isn't in the shared state, which refuses most changes when memory is low. The dispatch
// system has to be able to sign in then, to close requests.
pub shared port SignIns = Register { add, is_latest }

// The `number`th sign-in under a name.
pub type SignIn { pub readonly name: Text, pub readonly owner: Owner, number: Int }

// Is woken by each later sign-in under the same name.
pub fn SignIn.news(self) -> tasks.Notify { signed_in.derive_from_text(@name) }

data Row { owner: Owner, count: Int = 0 }

pub type Register { rows: Map<Text, Row> }

// Every name has a row from the start, so that a sign-in takes no memory.
pub fn new(names: [Text]) -> Register {
  Register { rows: Map.of_pairs(List.filled_by(names.size, i => (names[i], Row { owner: i }))) }
}

spec fn Register.has_issued(self, sign_in: SignIn) -> Bool {
  @rows.get(sign_in.name) is some(row) and sign_in.number <= row.count
}

pub fn Register.add(edit self, name: Str) -> SignIn {
  claim result.name == name and @is_latest(result) and @has_issued(result)

  // It replaces every earlier sign-in under that name, for good, and none under another name.
  claim every earlier: SignIn {
    if (old self).has_issued(earlier) {
      @has_issued(earlier)
        and @is_latest(earlier) == (earlier.name != name and (old self).is_latest(earlier))
    }
  }

  edit row = @rows.get(name) else panic("a valid token's name has a row")
  row.count += 1
  sign_in = SignIn { name, owner: row.owner, number: row.count }
  sign_in.news().wake_all()
  sign_in
}

pub fn Register.is_latest(self, sign_in: SignIn) -> Bool {
  @rows.get(sign_in.name)?.count == sign_in.number
}
