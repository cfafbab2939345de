// Which dispatch connection may publish for each name: the one that signed in last.
import tasks

const signed_in = tasks.Notify.new()

// This isn't in the shared state, which refuses most changes when memory is low. The dispatch
// system has to be able to sign in then, to close requests.
pub shared port SignIns = Register { add, is_latest }

// The `number`th sign-in under a name.
pub type SignIn { pub readonly name: Text, number: Int }

// Is woken by each later sign-in under the same name.
pub fn SignIn.news(self) -> tasks.Notify { signed_in.derive_from_text(@name) }

pub type Register { counts: Map<Text, Int> }

// Every name has a row from the start, so that a sign-in takes no memory.
pub fn new(names: [Text]) -> Register { Register { counts: Map.of(names, name => (name, 0)) } }

spec fn Register.has_issued(self, sign_in: SignIn) -> Bool {
  @counts.get(sign_in.name) is some(count) and sign_in.number <= count
}

pub fn Register.add(edit self, name: Str) -> SignIn {
  claim result.name == name and @is_latest(result) and @has_issued(result)

  // It replaces every earlier sign-in under that name, for good, and none under another name.
  claim every earlier: SignIn {
    if (old self).has_issued(earlier) {
      @has_issued(earlier)
        and @is_latest(earlier) == (earlier.name != name and (old self).is_latest(earlier))
    }
  }

  sign_in = SignIn { name, number: (@counts.get(name) else 0) + 1 }
  @counts[name] = sign_in.number
  sign_in.news().wake_all()
  sign_in
}

pub fn Register.is_latest(self, sign_in: SignIn) -> Bool {
  @counts.get(sign_in.name) == sign_in.number
}
