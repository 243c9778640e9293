// A screen may be out of date, or its call may arrive late. This tries each thing that can be done
// to a story just after each other, from a screen that hasn't seen the first.
import server/scenarios { Call, TestClient }
import ./account { signed_in }
import ./drafts { new_text, seen_sent, seen_story, submit, write }
import ./lessons { reschedule, teach }
import ./main { play }
import ./people { invited }
import ./review { approve, seen_proposal }
import ./shelf { seen_version, withdraw_book }

type Fact = draft | sent_copy | new_note | edition | is_withdrawn

type Act =
  | send_again
  | take_back
  | drop_returned
  | delete
  | send_back
  | publish
  | withdraw
  | put_back
  | approve_again

fn changed_by(act: Act) -> List<Fact> {
  match act {
    :send_again | :delete => [:draft, :sent_copy]
    :take_back | :drop_returned => [:sent_copy]
    :send_back => [:sent_copy, :new_note]
    :publish => [:sent_copy, :edition]
    :withdraw | :put_back => [:is_withdrawn]
    :approve_again => [:edition]
  }
}

// What the person had in mind when they pressed the button.
fn relied_on_by(act: Act) -> List<Fact> {
  match act {
    :send_again => [:draft, :new_note]
    :take_back | :drop_returned => [:sent_copy]
    :delete => [:draft, :sent_copy, :edition, :is_withdrawn]
    :send_back | :publish => [:sent_copy, :is_withdrawn]
    :withdraw | :put_back | :approve_again => [:edition, :is_withdrawn]
  }
}

fn prepare(act: Act, member: TestClient, author: TestClient, id: Str) -> Call {
  match act {
    :send_again => author.new_call(
      Server.drafts.send(id, new_text(author, id, "Pama."), seen_sent(author, id).value)
    )
    :take_back => author.new_call(Server.drafts.take_back(id, seen_sent(author, id)))
    :drop_returned => author.new_call(Server.drafts.drop_returned(id, seen_sent(author, id)))
    :delete => author.new_call(Server.drafts.delete(id, seen_story(author, id)))
    :send_back => member.new_call(Server.review.send_back(seen_proposal(member, id), "Say more."))
    :publish => member.new_call(Server.review.publish(seen_proposal(member, id)))
    :withdraw => member.new_call(Server.shelf.withdraw(seen_version(member, id)))
    :put_back => member.new_call(Server.shelf.put_back(seen_version(member, id)))
    :approve_again => member.new_call(Server.shelf.approve_again(seen_version(member, id)))
  }
}

// It's out of step with today's order and has a correction waiting, so there's much to do with it.
fn busy_book(member: TestClient, author: TestClient, is_withdrawn: Bool) -> Text {
  id = write(author, "Mama", "")
  reschedule(member, "m", 1)
  submit(author, id, "Mama.")
  approve(member, id)
  reschedule(member, "m", 2)
  submit(author, id, "Papa.")
  if is_withdrawn { withdraw_book(member, id) }
  id
}

test "a late call is refused just when something that it relied on has changed" with scenarios {
  set_time_limit(2m)
  late = each(Act.all)
  play(() => {
    (admin, (maria, _)) = (signed_in("admin"), invited("maria", :author))
    teach(admin, "a:1 m:1 p:1")
    for first in Act.all {
      both = [first, late]
      if both.has(:put_back) and (both.has(:withdraw) or both.has(:approve_again)) {
        continue  // A book never has both buttons.
      }

      if both.has(:drop_returned) and both.any(act => act is :take_back | :send_back | :publish) {
        continue  // A copy is either returned or waiting.
      }

      id = busy_book(admin, maria, both.has(:put_back))
      if both.has(:drop_returned) {
        expect prepare(:send_back, admin, maria, id).send().status() == 200
      }

      held_up = prepare(late, admin, maria, id)
      expect prepare(first, admin, maria, id).send().status() == 200
      is_stale = changed_by(first).any(fact => relied_on_by(late).has(fact))
      status = held_up.send().status()

      // Whatever the table says, no late call loses a note that its sender hadn't seen.
      if first is :send_back {
        expect maria.send(Server.drafts.one(id)).sent?.note == "Say more."
      }

      expect (first, status is 400 | 404, status == 200) == (first, is_stale, not is_stale)
    }
  })
}
