# Primer Workshop

Primer Workshop is a web app for making first reading books in a local language. It checks that each story uses only the letters and words that children have been taught by its lesson. A letter may be written with several characters, so a class that knows n and g doesn't yet know ng.

- **The committee** lists the alphabet, and plans which lesson teaches each letter or whole word. It adopts that plan as a numbered *teaching order*. It also publishes the stories that authors send, or returns them with a note.
- **Authors** write stories. As they type, they see untaught letters highlighted, the story's earliest lesson, and words that they could use.
- **Teachers** set the lesson that their class has reached, and get its books to read in large type or print as booklets. A class finishes the order that it began on, unless a new one only adds to that or its teacher moves it.

[NOTES.md](NOTES.md) has the rules, and who may do what.

## Make your first book
You need Stet, and Node 22.15 or later. Start the server from this folder:

    ADMIN_EMAIL=you@example.com ADMIN_PASSWORD=a-long-password stet run

The first build may take a minute or two, and then it prints "ready 8080". It saves everything in the folder data, and Ctrl+C stops it. An admin can do everyone's job, so you can follow these steps alone.

1. **Sign in.** Open http://127.0.0.1:8080, and use that email and password. The library says "There are no books yet."
2. **List the alphabet.** Under Lessons, press "Add letters". Type `a i m s` as the letters and `1` as the lesson, and press "Add". In the same way, add `n g o` for lesson 2 and `ng` for lesson 3.
3. **Adopt it.** Press "Adopt as order 1", and then "Adopt it". The page says "Today's order is order 1."
4. **Write a story.** Under My stories, press "New story". Choose lesson 2, type the title `Singsing`, and press "Start writing". Type `Mama i go singsing.` as the story. Each ng is highlighted, though n and g have both been taught. The page says "Earliest lesson: 3" and "ng comes in lesson 3".
5. **Publish it.** Press "Send to committee". Under Review, open Singsing and press "Publish for lesson 3".
6. **Begin a class.** Under Library, press "Begin at lesson 1", and then + to go on to lesson 2. The class now knows n and g, but there are "0 books up to lesson 2" and "1 book for later lessons".
7. **Teach ng.** Press + again. There's now "1 book up to lesson 3", and Singsing is on the shelf. Open it to print it or read it together.

To bring in the others, invite them under People. Until you set up a mail relay, the server prints each mail instead of sending it. Anyone may join as a teacher, and any admin can demote or disable another.

## What's proved, and what's only tested
A rule that's *proved* holds for every input, and one that's *tested* has been tried on examples. The proofs have four gaps in common.
- The page is only tested. That covers all that it draws, and that it tells the server truly what it showed. So where a rule says "was shown", the proof is about what the page told the server.
- The kinds of character are only tested. That covers which are spaces, dashes, other punctuation or invisible, and how the check treats accents, capitals and apostrophes.
- Where a rule says "only if", it's only tested that a fair request does succeed.
- The proofs say nothing of a call that panics, and they take Stet's store on trust.

### Checking a story
**Letters.** It's proved that all of a text is split into letters by taking the longest first, even one with no lesson, and that each gets its own lesson. So knowing n and g never counts as knowing ng. It's only tested that letters are drawn in the order that they were checked in.

**The earliest lesson.** It's proved to be the first by which children can read every word of the title and the text. By then, any letter that hasn't been taught is inside a whole word that has. Punctuation inside a word counts as part of it, but a hyphen or a dash that isn't a letter parts two words.

**Highlights.** It's proved that a letter of a word is highlighted just when neither it nor its whole word has been taught. Nothing else is, and the text under the highlights is what was typed.

**Pages.** Odd breaks and narrow spaces are first swapped for ordinary ones. It's proved that a book's pages then hold each line that isn't blank, whole and in order, and nothing else. There are as many pages as the blank lines call for. The swap is only tested, and so is where each page breaks, that a page's words split as they do in the whole text, and that Chromium draws a gap between every two words.

### The teaching order and classes
**Orders.** It's proved that no plan or order lists a letter or a whole word twice, and that adopted orders are numbered from 1 and never change. Adding, moving and renumbering are only tested. So are asking about a letter with punctuation, opening the right order, and upgrading older data.

**The plan.** It's proved that editing the plan changes nothing else. The plan makes no difference to what a teacher or an author can look up, or to the reply when they send a story. It's adopted or discarded only if it's the one that was shown. Adopting makes it the next order, and changes no story or book. What the committee is told of its effects is only tested, and so is refusing a plan with no changes.

**A class's order.** It's proved that once a teacher has set a lesson, nobody else changes it, or what the class counts as taught. Until then the page is told that the class hasn't begun, and gets lesson 1 of today's order. A class follows a new order by itself just when that only adds things that it hasn't reached. Setting a lesson or moving succeeds only if the class is still on the order that was shown, and saves just what was chosen.

**Moving a class.** It's proved that a class is moved only if its teacher was shown what it would miss. That's exactly the letters and whole words that the other order teaches by the chosen lesson, and that the class doesn't know. It knows a whole word if it can already read it. The suggested lesson is the latest with nothing missed, up to that order's last, or else 1. Finding an order's last lesson is only tested.

### Publishing and the library
**Publishing.** It's proved that a new edition has today's order, and is for its earliest lesson. Its story is one that its author sent, or that of the book's last edition. A waiting story is published only if it and the order are the ones that were shown. It brings back a withdrawn book only if that was shown as withdrawn. It's only tested that the other decisions on a book are refused if it has changed since it was shown. That a book keeps its author is tested, and checked on every change.

**Notes.** It's proved that sending a story again clears the committee's note only if that note was shown. A returned copy is dropped only if that very copy and note were shown, and dropping it changes no draft or book. It's only tested that nothing else clears a note unread, and that what was typed is kept.

**Editions.** It's proved that no edition is ever changed or removed, and that no book is deleted or goes back to an earlier edition. Opening one gives the text, order and lesson that it was approved with, and its earliest lesson in today's order. The names on it and its links to other editions are only tested.

**The library.** It's proved to list just the books that haven't been withdrawn. Each has its latest edition's title and approved lesson, and its earliest lesson in the class's order. A letter that only today's order has counts there as never taught. A teacher can open just the editions that haven't been withdrawn. Withdrawing hides all of a book's editions so far, and only the latest can ever come back. The words to use are only tested, and so is keeping a withdrawn book off the screen after Back or Forward.

**A class's shelves.** It's proved that the books that are ready are exactly those whose earliest lesson the class has reached, and that the rest are for later. Both shelves and the search results are sorted by that lesson, and a book that fits none counts as the latest. Which books a search finds is only tested.

**Each lesson's stories.** Under Lessons, each lesson has its number of stories. It's proved that the server lists every library book, and each waiting story and draft that the viewer may see, but for drafts with no words. Each comes once, at its first stage, with its title and author there and its earliest lesson in the order that was asked for. A lesson gets only stories whose earliest it is, and as many as there are. It gets none from a list that was made for another order. It's only tested that the page shows each once and in order, and that it follows changes while the plan is edited.

### People
**Who may change what.** It's proved that only the committee or an admin changes or adopts the plan, publishes or withdraws. The one exception is an upgrade, which numbers the order that's already in use. Only its author changes a draft, or the story that was sent. Signing in, giving roles and withdrawing invitations are only tested. That only the committee sets another's name is tested, and checked on every change.

**Who may see what.** It's proved that a draft makes no difference to what anyone but its author can look up. A story that was sent, or a withdrawn edition's contents, makes none to anyone but its author and the committee. That includes refusals, counts, each lesson's stories and the words to use. Starting or saving a draft changes only the drafts. It's only tested that the list of people and the replies to changes give nothing away. Nothing checks what the time of a reply gives away.

## Known limits
- At a word's start or end, a mistyped letter can pass as punctuation. If a꞉ is a letter, with the letter colon, then "na:" with a plain colon passes as na. The committee has to watch for those.
- A tone mark hides a letter of several characters, unless that's listed too. So list ái as well as ai.
- If - is a letter, a look-alike hyphen parts the word and hides it.
- After another member changes the plan, its old effects stay on screen until the new ones come.
- A correction to the cover alone is shown as "No changes". One that's put back to the published text can only be taken back. Publishing any correction restarts Read together.
- Search misses a saltillo (ꞌ) that's typed as another apostrophe. Titles aren't sorted by the project's alphabet.
- The editor's keys don't type into the translation, and nobody can change a name.
- After a paste of over 500 lines that has odd breaks or narrow spaces, neither it nor earlier typing can be undone.
- On a phone, a long word can break inside a letter.
- If the link drops just as a book is withdrawn, Back may still show its cover on the shelves. The book won't open.
- An invitation from before givers were recorded isn't withdrawn when its giver loses their role, so look for those under People.
- The largest alphabet and library, with several pages open, can reach the ten-second limit on a call. Listing 300 books of 500 characters takes a tenth of a second. At the greatest length it takes under a second, or about six with 600 letters. A plan's effects take twice as long, and so can the list for a class on an earlier order.
- Stet's pages are experimental.

## Putting it online
For a hosting service, run `stet release --verify --target x86_64-linux-gnu` and then `stet deploy docker`, which adds a Dockerfile and out/backup. Ship everything in out/, and give it these settings.
- HOST=0.0.0.0 serves other machines, and PORT is 8080 by default. HOSTS lists the names that people call it by, separated by commas, such as notes.example.com or a router's nas.lan or nas.fritz.box. The server refuses any other, apart from an address or a local name such as localhost.
- STET_BEHIND_PROXY=https says that a proxy in front of it handles TLS. With no proxy, as on a local network, set it to `none`. Passwords and cookies then travel unencrypted.
- DATA is the folder that it saves in, which has to be on a disk that lasts. After the first start, set DATA_THERE=1, so that it won't start empty if that disk is missing. Back it up with `out/backup --from FOLDER --to NEW_FOLDER`, and never with cp.
- ADMIN_EMAIL and ADMIN_PASSWORD add an admin. Use an address that's yours, since its mail can reset the password. If no admin can sign in, a new address adds another.
- SMTP is the mail relay's HOST:PORT, and SMTP_LOGIN is user:password@HOST if it needs a login. MAIL_FROM is the sender's address, and SITE_URL is where a mail's links lead.

Take a backup before you upgrade. The first start on data from before there were plans makes order 1 of it. An earlier release can't open the data after that, or once a role's giver has been saved.

## Working on the code
- share/ has the check itself, which both sides run. Read characters, splitting, letters, words, reading, spacing, story and highlights, in that order. Then changes, class_order and moving compare two teaching orders.
- src/ is the server. state.stet and rules.stet have what's saved, and the rules that are checked on every change. access.stet says who may see what, and privacy.stet proves that queries tell no more. Each other feature has a file, with its tests beside it.
- site/ is the page, which starts in site/src/app.stet.

These two commands run every proof and test. The tests need Chromium and Python 3.

    stet prove --thorough
    stet test --thorough --scripts

The tests follow the example above. They also include plain models of the library, of classes and of invitations, people acting at once, late calls, lost replies and crashes. The built server is tried with a library of 300 books, and on data from earlier releases.

[AGENTS.md](AGENTS.md) says what to keep in mind as you make a change, and which of Stet's page parts were left out and why.
