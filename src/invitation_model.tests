// No invitation gives a role above teacher that its giver can no longer give. This compares the
// people and their links with a plain model, through generated histories.
import server/scenarios { TestClient, kill, start }
import ./account { signed_in }
import ./main { play }
import ./people { can_accept, id_of, invite_as, invited }
import ./races { race }
import ./roles { Role }

with scenarios

// Both begin as admins, and only the first admin changes their accounts.
type Giver = ann | bo
type Guest = cy | di

type Step =
  | invite(Giver, Guest, Role)
  | change_role(Giver, Guest, Role)
  | accept(Guest)
  | set_role(Giver, Role)
  | disable_and_enable(Giver)
  | crash

type Steps = List<Step> where it.size <= 8

data Account { role: Role, giver: Giver, is_invited: Bool }
data Model { roles: List<Role>, guests: Map<Guest, Account> }

table may_give(giver: Role, role: Role) -> Bool {
  :admin     | _                   => true
  :committee | :teacher or :author => true
  _          | _                   => false
}

// The giver may do that, to this guest as they are now.
fn Model.allows(self, giver: Giver, guest: Guest, role: Role) -> Bool {
  (own, theirs) = (@roles[Int(giver)], @guests.get(guest)?.role else :teacher)
  may_give(own, role) and theirs is not :admin and may_give(own, theirs)
}

fn Model.withdraw_beyond(edit self, giver: Giver, own: Role) {
  @guests.retain((_, it) => {
    it.giver != giver or not it.is_invited or it.role is :teacher or may_give(own, it.role)
  })
}

data World { first: TestClient, givers: List<TestClient>, codes: Map<Guest, Text> }

fn take_step(edit world: World, edit model: Model, step: Step) {
  match step {
    :invite(giver, guest, role) => {
      if not model.allows(giver, guest, role) or model.guests.get(guest)?.is_invited == false {
        return
      }

      world.codes[guest] = invite_as(world.givers[Int(giver)], guest.name, role)
      model.guests[guest] = Account { role, giver, is_invited: true }
    }
    :change_role(giver, guest, role) => {
      account = copy (model.guests.get(guest) else return)
      if not model.allows(giver, guest, role) { return }
      world.givers[Int(giver)].send(Server.people.set_role(id_of(world.first, guest.name), role))
      model.guests[guest] = Account { ..account, role, giver }
    }
    :accept(guest) => {
      code = world.codes.swap_remove(guest) else return
      expect can_accept(code) == model.guests.has(guest)
      if edit model.guests.get(guest) is some(account) { account.is_invited = false }
    }
    :set_role(giver, role) => {
      world.first.send(Server.people.set_role(id_of(world.first, giver.name), role))
      model.roles[Int(giver)] = role
      model.withdraw_beyond(giver, role)
    }
    :disable_and_enable(giver) => {
      id = id_of(world.first, giver.name)
      world.first.send(Server.people.set_disabled(id, true))
      model.withdraw_beyond(giver, :teacher)
      check_guests(world.first, model)
      world.first.send(Server.people.set_disabled(id, false))
      world.givers[Int(giver)] = signed_in(giver.name)
    }
    :crash => {
      kill()
      start([])
    }
  }
}

fn check_guests(first: TestClient, model: Model) {
  everyone = first.send(Server.people.list())
  for guest in Guest.all {
    listed = everyone.first_where(it => it.email == "{guest.name}@example.com")
    expect listed.map(it => (it.role, it.is_invited))
      == model.guests.get(guest).map(it => (it.role, it.is_invited))
  }
}

test "the invitations that are left, and the links that work, are a plain model's" (
  first_roles: (Role, Role),
  steps: Steps,
) {
  set_time_limit(5m)
  play(() => {
    givers = Giver.all.map(giver => invited(giver.name, :admin).0)
    var world = World { first: signed_in("admin"), givers, codes: Map() }
    var model = Model { roles: [:admin, :admin], guests: Map() }
    opening: List<Step> = [:invite(:ann, :cy, first_roles.0), :invite(:bo, :di, first_roles.1)]
    for step in opening + steps + [:accept(:cy), :accept(:di)] {
      take_step(edit world, edit model, step)
      check_guests(world.first, model)
    }
  })
}

test "an invitation that's sent as its giver loses their role doesn't outlast that" {
  set_time_limit(2m)
  is_demoted = each(false, true)
  play(() => {
    (first, (ann, id)) = (signed_in("admin"), invited("ann", :admin))
    inviting = Server.people.invite("bo", "bo@example.com", :admin)
    removing = if is_demoted {
      Server.people.set_role(id, :committee)
    } else {
      Server.people.set_disabled(id, true)
    }

    replies = race([ann.new_call(inviting), first.new_call(removing)])
    expect replies[1].status() == 200
    expect first.send(Server.people.list()).map(it => it.name).sorted() == ["Admin", "ann"]
  })
}
