// README.md's rules for resyncing, with a plain set for each listing and none of the broker's code.
import runtime
import ./client { Rider, branch_token, send, sign_in, token }

pub type Name = hq | east

pub type ResyncStep =
  | open(Name, Rider)
  | close(Name, Rider)
  | open_off_the_map(Name, Rider)
  | open_when_full(Name, Rider)
  | sync(Name)
  | commit(Name)
  | resync(Name, Rider)
  | sign_in(Name)

pub data ResyncModel {
  owners: Map<Rider, Name> = Map(),
  listings: Map<Name, Set<Rider>> = Map(),
  incomplete: Set<Name> = Set(),
  in_step: Set<Name> = Set(),
  silent: Set<Name> = Set(),
  peak_requests: Int = 0,
  peak_id_bytes: Int = 0,
}

fn ResyncModel.id_bytes(self) -> Int { @owners.keys().sum(rider => rider.name.size) }

// Whether closed requests have left room for the rider.
fn ResyncModel.has_room_for(self, rider: Rider) -> Bool {
  @owners.size < @peak_requests and @id_bytes() + rider.name.size <= @peak_id_bytes
}

fn ResyncModel.forget_listing(edit self, name: Name) {
  @listings.swap_remove(name)
  @incomplete.swap_remove(name)
}

// Takes the step on the broker too, and expects the same reply.
pub fn ResyncModel.play(edit self, step: ResyncStep) {
  @silent.swap_remove(match step {
    :open(name, _) | :close(name, _) | :open_off_the_map(name, _) | :open_when_full(name, _) => name
    :sync(name) | :commit(name) | :resync(name, _) | :sign_in(name) => name
  })

  match step {
    :open(name, rider) => {
      expect send(name.name, "open {rider} 1 1\n") == "ok\n"
      @owners[rider] = name
      @peak_requests = max(@peak_requests, @owners.size)
      @peak_id_bytes = max(@peak_id_bytes, @id_bytes())
      if edit @listings.get(name) is some(listed) { listed.add(rider) }
    }
    :close(name, rider) => {
      expect send(name.name, "close {rider}\n") == "ok\n"
      @owners.swap_remove(rider)
    }
    :open_off_the_map(name, rider) => {
      expect send(name.name, "open {rider} -1 1\n") == "error off-the-map\n"
    }
    :open_when_full(name, rider) => {
      runtime.simulate_memory_shortage(true)
      if @has_room_for(rider) {
        @play(:open(name, rider))
      } else {
        expect send(name.name, "open {rider} 1 1\n") == "error full\n"
        @incomplete.add(name)
        @in_step.swap_remove(name)
      }

      runtime.simulate_memory_shortage(false)
    }
    :sync(name) => {
      expect send(name.name, "sync\n") == "syncing\n"
      @forget_listing(name)
      @listings[name] = Set()
    }
    :commit(name) => {
      expect send(name.name, "commit\n") == @commit(name)
      @forget_listing(name)
    }
    :resync(name, rider) => for part in [ResyncStep.sync(name), :open(name, rider), :commit(name)] {
      @play(part)
    }
    :sign_in(name) => {
      _ = sign_in(name.name, if name is :hq { token } else { branch_token(0) })
      @forget_listing(name)
      @in_step.swap_remove(name)
    }
  }
}

fn ResyncModel.commit(edit self, name: Name) -> Text {
  listed = @listings.get(name) else return "error no-sync\n"
  if @incomplete.has(name) { return "error incomplete\n" }
  @in_step.add(name)
  size_before = @owners.size
  @owners.retain((rider, owner) => owner != name or listed.has(rider))
  "removed {size_before - @owners.size}\n"
}
