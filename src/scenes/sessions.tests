// Whole sessions, as a phone sees them.
import tasks
import server/scenarios { wait }
import ../main { with_broker }
import ./client { Rider, branch_token, publish, receive, send, sign_in }
import ./mid_map { expect_settled, origin, rectangle }
import ./phone { Phone }

with scenarios

type Near = Int where 0 <= it < 16
type SmallLimit = Int where 1 <= it <= 24
type SmallSide = Int where 1 <= it <= 16

type Step =
  | open(Rider, Near, Near)
  | close(Rider)
  | pan(Near, Near, Near, Near, SmallLimit, SmallSide?)

type Session = List<Step> where it.size <= 30

test "a phone's map is right after every event and every pan" (steps: Session) {
  with_broker(() => {
    var phone = Phone(), riders = Map<Rider, (Int, Int)>()
    phone.receive(send("phone", phone.pan(rectangle(0, 0, 16, 16), 16)))
    for step in steps {
      match step {
        :open(rider, x, y) => {
          riders[rider] = (origin + x, origin + y)
          expect publish("open {rider} {origin + x} {origin + y}\n") == "ok\n"
        }
        :close(rider) => {
          riders.swap_remove(rider)
          expect publish("close {rider}\n") == "ok\n"
        }
        :pan(x, y, width, height, limit, largest) => {
          view = rectangle(x, y, width + 1, height + 1)
          phone.receive(send("phone", phone.pan(view, limit, largest)))
        }
      }

      phone.receive(receive("phone"))
      expect_settled(phone, riders.values())
    }
  })
}

fn pan_around(name: Str, edit phone: Phone) {
  for x in [0, 9, 3] {
    lines = phone.pan(rectangle(x, 0, 6, 6), 10) + phone.pan(rectangle(x + 1, 1, 6, 6), 7)
    phone.receive(send(name, lines))
  }
}

// Each publisher leaves one rider, and both fight over another, whom they both close in the end.
fn publish_around(name: Str, y: Int) {
  for x in [2, 11, 5] {
    point = "{origin + x} {origin + y}"
    expect send(name, "open shared {point}\nopen {name} {point}\n") == "ok\nok\n"
  }

  expect send(name, "close shared\n") == "ok\n"
}

test "drivers who pan while two dispatchers publish never hear of an abandoned view" {
  with_broker(() => {
    var phones: List<Phone> = [Phone(), Phone()]
    _ = sign_in("backup", branch_token(0))
    _ = simulate(
      only: [],
      () => tasks.all(
        () => tasks.each(edit phones, (i, phone) => pan_around("phone-{i}", edit phone)),
        () => publish_around("dispatch", 2),
        () => publish_around("backup", 4),
      ),
    )

    wait(1s)
    for i in 0..phones.size {
      phones[i].receive(receive("phone-{i}"))
      expect_settled(phones[i], [(origin + 5, origin + 2), (origin + 5, origin + 4)])
    }
  })
}
