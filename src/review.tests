import test_tabs { css }
import server/scenarios { TestClient, wait }
import ./account { signed_in }
import ./drafts { new_text, rewrite, seen_sent, seen_story, submit, write }
import ./lessons { plan_lesson, reschedule }
import ./library
import ./main { play }
import ./people { invited }
import ./plan { adopt_plan, seen_plan }
import ./races { race }
import ./sample { Project, project, project_with_books }
import ./shelf { withdraw_book }

with scenarios

pub fn seen_proposal(member: TestClient, id: Str) -> Seen<Proposal> {
  Seen.of(member.send(Server.review.proposal(id)) else panic("it isn't waiting"))
}

pub fn approve(member: TestClient, id: Str) {
  member.send(Server.review.publish(seen_proposal(member, id)))
}

pub fn return_story(member: TestClient, id: Str, note: Note) {
  member.send(Server.review.send_back(seen_proposal(member, id), note))
}

test "a story can't be sent while it's empty, or has a word that fits no lesson" {
  play(() => {
    maria = project().maria
    id = write(maria, "Mama", "")
    expect submit(maria, id, " … ") fails e and e.message == "Write the story before you send it."
    expect submit(maria, id, "Mi na yu.") fails e and e.message.contains("“yu” fits no lesson")
  })
}

test "the committee sees the copy that was sent, until it's taken back or deleted" {
  play(() => {
    Project { kila, maria, .. } = project()
    id = write(maria, "Mama", "")
    expect kila.send(Server.review.proposal(id)) is none
    submit(maria, id, "Mama.")
    rewrite(maria, id, "Papa.")
    expect seen_proposal(kila, id).value.story.text == "Mama."
    expect kila.send(Server.drafts.take_back(id, seen_sent(maria, id))) fails e
      and e.kind is :not_found

    maria.send(Server.drafts.take_back(id, seen_sent(maria, id)))
    expect kila.send(Server.review.waiting()).is_empty()
    submit(maria, id, "Mama.")
    maria.send(Server.drafts.delete(id, seen_story(maria, id)))
    expect kila.send(Server.review.waiting()).is_empty()
  })
}

test "a returned story has the committee's note, until it's sent again" {
  play(() => {
    Project { kila, maria, .. } = project()
    id = write(maria, "Mama", "")
    submit(maria, id, "Mama.")
    returning = Server.review.send_back(seen_proposal(kila, id), "It's too short.")
    expect maria.send(returning) fails e and e.kind is :forbidden
    kila.send(returning)
    expect kila.send(Server.review.waiting()).is_empty()
    expect maria.send(Server.drafts.take_back(id, seen_sent(maria, id))) fails e
      and e.message.contains("no longer waiting")
    expect maria.send(Server.drafts.one(id)).sent?.note == "It's too short."

    submit(maria, id, "Mama na papa.")
    expect kila.send(Server.review.waiting()).map(story => story.lesson) == [some(2)]
  })
}

test "nothing is published if the text or the order has changed since it was read" {
  play(() => {
    Project { kila, maria, ruth } = project()
    id = write(maria, "Mama", "")
    submit(maria, id, "Mama.")
    before_rewrite = seen_proposal(kila, id)
    submit(maria, id, "Papa.")
    expect kila.send(Server.review.publish(before_rewrite)) fails e
      and e.code == "changed_elsewhere"

    before_reschedule = seen_proposal(kila, id)
    reschedule(kila, "p", 9)
    expect kila.send(Server.review.publish(before_reschedule)) fails e
      and e.code == "changed_elsewhere"

    reschedule(kila, "p", none)
    expect approve(kila, id) fails e and e.message.contains("This story fits no lesson")
    expect ruth.send(Server.library.books()).is_empty()
  })
}

test "a story is published once, even if the server crashes or its disk fails" {
  set_time_limit(5m)
  play(() => {
    Project { kila, maria, ruth } = project()
    id = write(maria, "Mama", "")
    submit(maria, id, "Mama.")
    publishing = Server.review.publish(seen_proposal(kila, id))
    same_call = kila.with_header("idempotency-key", "publish")
    _ = simulate(() => same_call.post_call(publishing))
    same_call.send(publishing)
    expect ruth.send(Server.library.books()).map(book => book.edition) == [1]
    expect kila.send(Server.review.waiting()).is_empty()
  })
}

// ## At the same moment

// Maria sends a story that fits lesson 1. This returns its id.
fn one_waiting_story(admin: TestClient, maria: TestClient) -> Text {
  admin.send(Server.lessons.add(:letter, "a m p", 1))
  adopt_plan(admin)
  id = maria.send(Server.drafts.start(1, "Mama"))
  submit(maria, id, "Mama.")
  id
}

test "of two approvals and a taking back at the same moment, just one succeeds" {
  set_time_limit(2m)
  play(() => {
    (admin, (kila, _), (maria, _)) =
      (signed_in("admin"), invited("kila", :committee), invited("maria", :author))
    id = one_waiting_story(admin, maria)
    publishing = Server.review.publish(seen_proposal(kila, id))
    taking_back = Server.drafts.take_back(id, seen_sent(maria, id))
    replies =
      race([kila.new_call(publishing), admin.new_call(publishing), maria.new_call(taking_back)])

    expect replies.count(reply => reply.status() == 200) == 1
    editions = maria.send(Server.library.books()).sum(book => book.edition)
    expect editions == (if replies[2].status() == 200 { 0 } else { 1 })
    expect kila.send(Server.review.waiting()).is_empty()
  })
}

type Rival = send_again | adopt | send_back | delete

test "whatever an approval races with, it publishes what was on screen or nothing" {
  set_time_limit(2m)
  rival = each(Rival.all)
  play(() => {
    (admin, (maria, _)) = (signed_in("admin"), invited("maria", :committee))
    id = one_waiting_story(admin, maria)
    plan_lesson(admin, "m", 2)
    (seen, plan) = (seen_proposal(admin, id), seen_plan(admin))
    (change, draft) = (new_text(maria, id, "Papa."), seen_story(maria, id))
    rival_call = match rival {
      :send_again => maria.new_call(Server.drafts.send(id, change))
      :adopt => maria.new_call(Server.plan.adopt(plan))
      :send_back => maria.new_call(Server.review.send_back(seen, "Say more."))
      :delete => maria.new_call(Server.drafts.delete(id, draft))
    }

    replies = race([admin.new_call(Server.review.publish(seen)), rival_call])
    is_published = replies[0].status() == 200
    if is_published {
      book = admin.send(Server.library.open(id, none))
      expect book.story == seen.value.story and book.order == seen.value.order and book.lesson == 1
    } else {
      reason = if rival is :send_back | :delete { "not_found" } else { "changed_elsewhere" }
      expect replies[0].contains(reason)
      expect admin.send(Server.shelf.books()).is_empty()
    }

    expect replies[1].status() == match rival {
      :send_back if is_published => 404
      :delete if is_published => 400
      else => 200
    }

    still_sent = admin.send(Server.review.proposal(id))?.story.text else ""
    expect still_sent == match rival {
      :send_again => "Papa."
      :adopt if not is_published => "Mama."
      else => ""
    }
  })
}

test "of a return and a new copy at the same moment, just one goes ahead" {
  set_time_limit(2m)
  play(() => {
    (admin, (maria, _)) = (signed_in("admin"), invited("maria", :author))
    id = one_waiting_story(admin, maria)
    returning = Server.review.send_back(seen_proposal(admin, id), "Say more.")
    sending = Server.drafts.send(id, new_text(maria, id, "Papa."), seen_sent(maria, id).value)
    replies = race([admin.new_call(returning), maria.new_call(sending)])
    expect replies.map(reply => reply.status()).sorted() == [200, 400]
    sent = seen_sent(maria, id).value
    if replies[0].status() == 200 {
      expect sent.story.text == "Mama." and sent.note == "Say more."
    } else {
      expect sent.story.text == "Papa." and sent.note is none
    }
  })
}

// ## Through the page

test "the committee publishes one story and returns another" with test_tabs {
  set_time_limit(2m)
  play(() => {
    team = project()
    (_, pik) = (team.sent("Mama", "Mama i singsing."), team.sent("Pik", "Pik."))
    tab = team.kila.open_tab("/")
    tab.click("Review (2)")
    expect tab.texts(css(".story-list a")) == ["Mama", "Pik"]
    expect tab.texts(css(".story-list .badge")) == ["Earliest lesson: 10", "Earliest lesson: 4"]
    tab.click("Mama")
    tab.set_network(each(:ok, :lost_reply(1)))
    tab.click("Publish for lesson 10")
    wait(45s)
    expect tab.is_visible("1 story waiting for the committee")
    expect team.ruth.send(Server.library.books()).map(book => (book.lesson, book.edition))
      == [(10, 1)]

    tab.click("Pik")
    tab.click("Return to author")
    expect tab.is_visible("Say what should change, in up to 1,000 characters.")
    tab.type("Not ready? Tell the author why", "What does it do?")
    tab.click("Return to author")
    expect tab.is_visible("0 stories waiting for the committee")
    expect tab.texts(css("header nav [aria-current]")) == ["Review"]
    expect team.maria.send(Server.drafts.one(pik)).sent?.note == "What does it do?"
  })
}

test "a member may publish their own story, and its page says that they did" with test_tabs {
  set_time_limit(2m)
  play(() => {
    team = project_with_books()
    id = write(team.kila, "Papa", "")
    submit(team.kila, id, "Papa.")
    team.kila.open_tab("/review/{id}").click("Publish for lesson 2")
    tab = team.ruth.open_tab("/books/{id}")
    expect tab.is_visible("Lesson 2 · by Kila")
    expect tab.has_text(css("aside"), "Edition 1, approved by Kila")
  })
}

test "Publish is stopped once if the story was replaced while it was on screen" with test_tabs {
  play(() => {
    team = project()
    id = team.published("Pik", "Pik i kam.")
    submit(team.maria, id, "Pik na mama.")
    tab = team.kila.open_tab("/review/{id}")
    submit(team.maria, id, "Papa i kam.")
    wait(15s)
    tab.click("Publish for lesson 4")
    expect tab.has_text(css("body"), "has changed since")
    expect tab.has_text(css("del"), "Pik") and tab.has_text(css("ins"), "Papa")
    expect team.ruth.send(Server.library.open(id, none)).edition == 1
    tab.click("Publish for lesson 4")
    expect team.ruth.send(Server.library.open(id, none)).story.text == "Papa i kam."
  })
}

test "a correction doesn't bring back a withdrawn book without the member knowing" with test_tabs {
  play(() => {
    (team, admin) = (project(), signed_in("admin"))
    id = team.published("Pik", "Pik i kam.")
    submit(team.maria, id, "Pik na mama.")
    tab = team.kila.open_tab("/review/{id}")
    expect not tab.has_text(css("main"), "withdrawn")
    withdraw_book(admin, id)
    wait(15s)
    tab.click("Publish for lesson 4")
    expect team.ruth.send(Server.library.books()).is_empty()
    expect tab.texts(css(".notice"))
      == ["This book has been withdrawn. Publishing this puts it back in the library."]
    tab.click("Publish for lesson 4")
    expect team.ruth.send(Server.library.open(id, none)).editions == [2]
  })
}

test "a waiting story that fits no lesson any more shows why" with test_tabs {
  play(() => {
    team = project()
    id = team.sent("Mama", "Mama i go.")
    reschedule(team.kila, "g", none)
    tab = team.kila.open_tab("/review/{id}")
    expect tab.texts(css(".pages li")) == ["Mama i go."]
    expect tab.texts(css(".pages mark")) == ["g"] and tab.count(css("button.primary")) == 0
    team.maria.send(Server.drafts.take_back(id, seen_sent(team.maria, id)))
    wait(15s)
    expect tab.has_text(css("main"), "This story is no longer waiting.")
  })
}
