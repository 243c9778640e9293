import calls { Edit, Seen }
import server/access_test { Customer }
import server/scenarios { TestClient, anonymous }
import server/two_worlds
import ../share/story { Picture, Story, Title }
import ./account { joined, signed_in }
import ./classes { move_class, teacher_at }
import ./main { play }
import ./people { invited }
import ./plan { adopt_plan, seen_plan }
import ./review { approve, return_story, seen_proposal }
import ./drafts { Sent, Writing, new_text, seen_sent, submit, write, writing_of }
import ./lessons { plan_items, reschedule }
import ./shelf { Version, put_book_back, seen_version, withdraw_book }

// This fails if a user can see or change what's another's, or use what's only for a higher role. It
// finds each export by itself.
test "each route keeps users apart" with scenarios {
  set_time_limit(5m)
  access_test.run(play_with_alphabet, set_up_users, [
    :shared("/_calls/account/join"),
    :shared("/_calls/reset/*"),
    :shared("/_calls/lesson_stories/in_order"),
    :shared("/_calls/lesson_stories/stamp"),
    :shared("/_calls/lessons/order"),
    :shared("/_calls/library/*"),
    :shared("/_calls/orders/open"),
  ])
}

// The test above lets a `:shared` route send anything. This one plays a scene twice, changing only
// a secret, and fails if any route then sends an outsider something different.
test "only the committee can tell what someone's email address is" with scenarios {
  set_time_limit(5m)
  two_worlds.run(play_with_alphabet, worlds => {
    (admin, (bo, _)) = (signed_in("admin"), invited("bo"))
    _ = worlds.secretly_either(
      owner: admin,
      outsiders: [bo, anonymous()],
      () => admin.post_call(Server.people.invite("Ann", "ann@example.com", :teacher)),
      () => admin.post_call(Server.people.invite("Ann", "amy@example.com", :teacher)),
    )
  })
}

test "nobody else can tell what's in a draft, even if an earlier copy was sent" with scenarios {
  set_time_limit(5m)
  two_worlds.run(play_with_alphabet, worlds => {
    (admin, (maria, _)) = (signed_in("admin"), invited("maria", :author))
    id = write(maria, "Mama", "")
    submit(maria, id, "Mama.")
    saving = ["Papa.", "Pik i kam."].map(text => Server.drafts.save(id, new_text(maria, id, text)))
    _ = worlds.secretly_either(
      owner: maria,
      outsiders: [copy admin, anonymous()],
      () => maria.post_call(saving[0]),
      () => maria.post_call(saving[1]),
    )
    work_on_a_story(admin, "Dok")
    decide_on_a_book(admin)
  })
}

test "a teacher can't tell what's in a story that's waiting for the committee" with scenarios {
  set_time_limit(5m)
  two_worlds.run(play_with_alphabet, worlds => {
    ((maria, _), ruth) = (invited("maria", :author), joined("ruth"))
    id = write(maria, "Mama", "")
    sending = ["Papa.", "Pik i kam."].map(text => Server.drafts.send(id, new_text(maria, id, text)))
    _ = worlds.secretly_either(
      owner: maria,
      outsiders: [ruth, anonymous()],
      () => maria.post_call(sending[0]),
      () => maria.post_call(sending[1]),
    )
  })
}

// The book is back in the library, so its list, its page and the words to use all have something to
// show.
test "neither a teacher nor another author can tell what was in a withdrawn edition"
    with scenarios {
  set_time_limit(5m)
  two_worlds.run(play_with_alphabet, worlds => {
    (admin, (bo, _), ruth) = (signed_in("admin"), invited("bo", :author), joined("ruth"))
    id = write(admin, "Mama", "")
    sending = ["Papa.", "Pik i kam."].map(text => Server.drafts.send(id, new_text(admin, id, text)))
    outsiders = [bo, ruth]
    _ = worlds.secretly_either(
      owner: copy admin,
      outsiders,
      () => admin.post_call(sending[0]),
      () => admin.post_call(sending[1]),
    )
    try_to_take_back(outsiders, id, "Papa.")
    approve(admin, id)
    withdraw_book(admin, id)
    try_to_decide(outsiders, seen_version(admin, id))
    submit(admin, id, "Mama i go.")
    approve(admin, id)
  })
}

test "neither a teacher nor another author can tell that a correction is waiting" with scenarios {
  set_time_limit(5m)
  two_worlds.run(play_with_alphabet, worlds => {
    (admin, (bo, _), ruth) = (signed_in("admin"), invited("bo", :author), joined("ruth"))
    id = write(admin, "Mama", "")
    submit(admin, id, "Mama i go.")
    returning = Server.review.send_back(seen_proposal(admin, id), "Say more.")
    approve(admin, id)
    sending = Server.drafts.send(id, new_text(admin, id, "Pik i kam."))
    outsiders = [bo, ruth]
    _ = worlds.secretly(owner: copy admin, outsiders, () => admin.post_call(sending))
    for outsider in outsiders { expect outsider.post_call(returning).status() == 403 }
    try_to_take_back(outsiders, id, "Pik i kam.")
    try_to_decide(outsiders, seen_version(admin, id))
  })
}

test "neither a teacher nor an author can tell that there's a plan" with scenarios {
  set_time_limit(5m)
  two_worlds.run(play_with_alphabet, worlds => {
    (admin, (bo, _), ruth) = (signed_in("admin"), invited("bo", :author), teacher_at("ruth", 1))
    outsiders = [copy bo, ruth]
    _ = worlds.secretly(
      owner: copy admin,
      outsiders,
      () => admin.post_call(Server.lessons.add(:letter, "ng", none)),
    )
    id = write(bo, "Mama", "")
    submit(bo, id, "Mi sindaun.")
    bo.send(Server.drafts.take_back(id, seen_sent(bo, id)))
    submit(bo, id, "Mi singsing.")
    approve(admin, id)
    try_to_take_back(outsiders[1..], id, "Mi singsing.")
    try_to_decide(outsiders, seen_version(admin, id))
  })
}

// The test can't make up these calls' arguments, so each outsider guesses what was sent.
fn try_to_take_back(outsiders: [TestClient], id: Str, text: Str) {
  guess = Sent { story: Story { title: "Mama", text }, at: Moment.epoch(), note: none }
  for outsider in outsiders {
    expect outsider.send(Server.drafts.take_back(id, Seen.of(guess))) fails e
      and e.kind is :not_found | :forbidden
    expect outsider.send(Server.drafts.drop_returned(id, Seen.of(guess))) fails e
      and e.kind is :not_found | :forbidden
  }
}

fn try_to_decide(outsiders: [TestClient], book: Seen<Version>) {
  for outsider in outsiders {
    for call in [
      Server.shelf.withdraw(book),
      Server.shelf.put_back(book),
      Server.shelf.approve_again(book),
    ] {
      expect outsider.send(call) fails e and e.kind is :forbidden
    }
  }
}

fn play_with_alphabet(scene: fn()) {
  play(() => {
    alphabet = "a b c d e f g h i j k l m n o p q r s t u v w x y z"
    admin = signed_in("admin")
    admin.send(Server.lessons.add(:letter, "ng", 1))
    admin.send(Server.plan.discard(seen_plan(admin)))
    admin.send(Server.lessons.add(:letter, alphabet, 1))
    plan_items(admin, "ŋ:2", "ŋa:2")  // A class that's moved to lesson 2 misses these.
    adopt_plan(admin)
    move_class(admin, 1, 1)
    scene()
  })
}

// Makes the calls that these tests can't find arguments for by themselves.
fn work_on_a_story(author: TestClient, title: Title) {
  id = write(author, title, "")
  submit(author, id, "{title} i go.")
  author.send(Server.drafts.take_back(id, seen_sent(author, id)))
  submit(author, id, "{title} i kam.")
  admin = signed_in("admin")
  approve(admin, id)
  submit(author, id, "{title} i slip.")
  return_story(admin, id, "Say more.")
  submit(author, id, "{title} i ran.")
  return_story(admin, id, "Say where.")
  author.send(Server.drafts.drop_returned(id, seen_sent(author, id)))
  submit(author, id, "{title} i kirap.")
}

fn decide_on_a_book(member: TestClient) {
  id = write(member, "Kanu", "")
  submit(member, id, "Kanu i go.")
  approve(member, id)
  reschedule(member, "k", 2)
  member.send(Server.shelf.approve_again(seen_version(member, id)))
  withdraw_book(member, id)
  put_book_back(member, id)
}

fn try_each_cover(author: TestClient, title: Title) {
  id = write(author, title, "")
  var saved = writing_of(author, id)
  for picture in Picture.all {
    covered = Writing { ..saved, story: Story { ..saved.story, picture } }
    saved = author.send(Server.drafts.save(id, Edit.of(saved, covered)))
    expect saved == covered
  }
}

// This is called for each of two authors, on one server.
fn set_up_users(name: Str) -> Customer {
  (user, signed_out, admin) = (invited(name, :author).0, joined("old-{name}"), signed_in("admin"))
  expect signed_out.post("/_calls/sign_out", "").status() == 204
  ((clerk, _), (leaver, leaver_id)) =
    (invited("clerk-{name}", :committee), invited("left-{name}", :committee))
  teacher = joined("teacher-{name}")
  work_on_a_story(user, "{name}story")
  try_each_cover(user, "{name}cover")
  move_class(user, 1, 2)
  Customer {
    people: [user],
    staff: [copy admin, clerk],  // They may see every user's data.
    staff_only: [
      "/_calls/lesson_stories/in_plan",
      "/_calls/people/*",
      "/_calls/plan/*",
      "/_calls/review/*",
      "/_calls/shelf/*",
      "/_calls/lessons/* except /_calls/lessons/order",
    ],
    refused: [
      (copy signed_out, "/_calls/lesson_stories/*"),
      (signed_out, "/_calls/account/me /_calls/library/* /_calls/lessons/* /_calls/orders/*"),
      (teacher, "/_calls/drafts/*"),
    ],
    leavers: [(leaver, admin.new_call(Server.people.set_disabled(leaver_id, true)))],
  }
}
