import calls
import server/scenarios { TestClient, anonymous, kill, start }
import ../share/labels { Label }
import ./cleanouts { throwing_out }
import ./containers { put_in, taking_out }
import ./flags { card_of, flag_as_old, skip_days }
import ./main { play }
import ./reports { Office, new_office, report }

with scenarios

pub fn offer(owner: TestClient, id: Str) { owner.send(Server.offers.set_offered(id, true)) }

fn take_offer_back(owner: TestClient, id: Str) { owner.send(Server.offers.set_offered(id, false)) }

test "only its owner offers a container or takes that back, and a repeat does nothing" {
  play(() => {
    Office { ann, bo, admin, .. } = new_office()
    milk = put_in(ann, "Oat milk")
    for other in [copy bo, copy admin] {
      expect offer(other, milk) fails e and e.kind is :forbidden
    }

    expect offer(anonymous(), milk) fails e and e.kind is :signed_out
    expect not card_of(bo, milk).is_offered

    for _ in 0..2 { offer(ann, milk) }
    for other in [copy bo, copy admin] {
      expect take_offer_back(other, milk) fails e and e.kind is :forbidden
    }

    kill()
    start([])
    expect card_of(bo, milk).is_offered
    for _ in 0..2 {
      take_offer_back(ann, milk)
      expect not card_of(bo, milk).is_offered
    }

    pasta = report(bo)
    for person in [ann, bo, admin] { expect offer(person, pasta) fails e and e.kind is :forbidden }
  })
}

test "an offer lasts through whatever else is done to a container, and Undo brings it back" {
  play(() => {
    Office { ann, bo, .. } = new_office()
    milk = put_in(ann, "Milk")
    offer(ann, milk)
    change = calls.Edit.of(Label { food: "Milk" }, Label { food: "Oat milk" })
    _ = ann.send(Server.containers.relabel(milk, change))
    flag_as_old(bo, milk)
    bo.send(Server.flags.take_back(milk))
    flag_as_old(bo, milk)
    ann.send(Server.flags.renew(milk))
    ann.send(taking_out(milk, "Oat milk"))
    expect take_offer_back(ann, milk) fails e and e.message.contains("already been taken out")
    ann.send(Server.containers.put_back(milk))

    skip_days(8)
    flag_as_old(bo, milk)
    skip_days(4)
    bo.send(throwing_out(bo.send(Server.cleanouts.open()), milk, "Oat milk"))
    bo.send(Server.containers.put_back(milk))
    expect card_of(bo, milk).is_offered and card_of(ann, milk).is_mine
  })
}
