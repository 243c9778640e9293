# Primer Workshop

A workshop for first reading books in a local language. It checks that each story uses only the letters and words that children have been taught by its lesson.

- **The committee** lists the alphabet, drags letters and whole words into lessons in a plan, adopts that as the next teaching order, and publishes stories or returns them with a note.
- **Authors** see untaught letters highlighted as they type, with the story's earliest lesson, keys for the letters that have been taught, and words that they could use.
- **Teachers** set the lesson that their class has reached, and get its books to read in large type or print as booklets. A class finishes the order that it began on, unless a new one only adds to that or its teacher moves it.

Under Lessons, each lesson has its number of stories, which opens to list them. Everyone sees the library's, authors also their own, and the committee also all that are waiting.

Punctuation inside a word is highlighted, since it may be a letter that was mistyped. At a word's start or end, a slip can't be told from real punctuation. So if the alphabet's letter is a꞉, with the letter colon, and an author types "na:" with a plain one, that passes as na. The committee has to watch for those.

After Back, the shelves leave out any book that the tab has heard is gone. If the link drops before that news has reached them, they may still show its cover, but the book won't open.

NOTES.md has the rules, and who may do what.

## Starting it
You need Stet, and Node 22.15 or later. The tests also need Chromium and Python 3.

    ADMIN_EMAIL=you@example.com ADMIN_PASSWORD=… stet run --watch

Open http://127.0.0.1:8081 and sign in as that admin. Add the alphabet under Lessons, adopt it, and invite the others under People. Until there's a mail relay, mail is printed instead. Any admin can demote or disable another. An unaccepted invitation above teacher is withdrawn once whoever last gave it its role is disabled, or can no longer give that role. Invitations from before givers were recorded aren't withdrawn, so look for those under People.

    stet prove --thorough
    stet test --thorough --scripts
    stet accept    # after a saved type changes

## What's proved, and what's only tested
Four gaps are shared by the rules below.
- **The page is only tested:** all that it draws, and that it passes on the text, order, lesson or note that it showed. So where a rule says "was shown", the proof is about what the page told the server that it had shown.
- **The kinds of character are only tested:** which are spaces, dashes, other punctuation or invisible, that an accent stays with its character and makes it a different one, and that capitals and the kind of apostrophe make no difference to the check.
- **Where a rule says "only if",** it's only tested that a fair request does succeed.
- **The proofs are about calls that don't panic,** and those about saved data take Stet's store on trust.

| Proved | Only tested |
|-|-|
| **Letters.** All that was typed is split into letters, always by taking the longest in the alphabet first, even one with no lesson. Each letter gets its own lesson. So knowing n and g never counts as knowing ng. | That letters are drawn in the order that they were checked in. |
| **The earliest lesson** is exactly the first by which children can read every word of the title and the text. Punctuation inside a word counts as part of it, but a hyphen or a dash that isn't a letter parts two words. By that lesson, any letter that hasn't been taught is inside a whole word that has. | |
| **Highlights.** A letter of a word is highlighted just when neither it nor its whole word has been taught. Nothing else is, and the text under the highlights is what was typed. | |
| **Pages.** Once its odd breaks and narrow spaces have been swapped for ordinary ones, a book's pages hold each line of its text that isn't blank, whole and in order, and nothing else. There are as many pages as the blank lines call for. | That swap, and that Chromium draws a gap for every character that parts two words. That each page break is at a blank line, and that a page's words split as they do in the whole text. |
| **The teaching order.** Neither the plan nor an adopted order lists a letter or a whole word twice. Adopted orders are numbered from 1, and never change. | That adding, moving and renumbering do what was asked, and that a letter with punctuation is asked about first. That the right order is opened, and that older data is upgraded. |
| **The plan.** Editing it changes nothing else. It makes no difference to what a teacher or an author can look up, or to the reply when they send a story. It's adopted or discarded only if it's the plan that was shown. Adopting makes it the next order, and changes no story or book. | That a plan with no changes is refused. All that the committee is told of what it would change. |
| **A class's order.** Once a teacher has set a lesson, nobody else changes it, or which letters and whole words the class counts as taught. Until then the page is told that the class hasn't begun, and they see lesson 1 of today's order, which any adoption may change. A class follows a new order by itself just when that only adds things that it hasn't reached. Setting a lesson or moving succeeds only if the class is still on the order that was shown, and saves just what was chosen. | |
| **Moving a class.** It would miss exactly those letters and whole words that the other order teaches by that lesson and that it doesn't know. It knows a whole word if it can already read it. It's moved only if that list was shown. The suggested lesson is the latest with nothing missed, up to that order's last, or else 1. | Which lesson is an order's last. |
| **Publishing.** A new edition has today's teaching order, and is for its earliest lesson. Its story is one that its author sent, or that of the book's last edition. A waiting story is published only if it and the order are the ones that were shown. It brings back a withdrawn book only if that was shown as withdrawn. | That approving a book again, and every other decision on one, is refused if the book has changed since it was shown. That a book keeps its author, which is also checked on every change. |
| **Notes.** Sending a story again clears the committee's note only if that note was shown. A returned copy is dropped only if that very copy and note were shown, and dropping it changes no draft or book. | That nothing else clears a note unread, and that what was typed is kept. |
| **Editions.** No published edition is ever changed or removed. No book is deleted or goes back to an earlier edition. Opening an edition gives the text, teaching order and lesson that it was approved with, and its earliest lesson in today's order. | The names on it, and its links to other editions. |
| **The library** lists just the books that haven't been withdrawn. Each has its latest edition's title and approved lesson, and its earliest lesson in the class's order. A letter that today's order has and the class's lacks counts as never taught. A teacher can open just the editions that haven't been withdrawn. Withdrawing hides all of a book's editions so far, and only the latest can ever come back. | That the words to use are all there, with the right lessons. That Back and Forward don't show a book that has left. |
| **A class's shelves.** The books that are ready are exactly those whose earliest lesson the class has reached, and the rest are for later. Both shelves and the search results are sorted by that lesson, and a book that fits none counts as the latest. | Which books a search finds. |
| **Each lesson's stories.** For an adopted order or the plan, the server lists every library book, and each waiting story and draft that the viewer may see. It leaves out drafts with no words. Each story comes once, at its first stage, with its title and author there and its earliest lesson in that order. A lesson gets only stories whose earliest it is, and as many as there are. It gets none from a list that was made for another order. | That the page shows each of a lesson's stories once, and by stage and title. That it follows changes, and that the plan can be edited meanwhile. |
| **Who may change what.** Only the committee or an admin changes the plan or adopts it, publishes or withdraws. The one exception is an upgrade, which numbers the order that's already in use. Only its author changes a draft, or the story that was sent. | Signing in, giving out roles, and withdrawing the invitations of someone who can no longer give theirs. That only the committee sets another's name, which is also checked on every change. |
| **Who may see what.** A draft makes no difference to what anyone but its author can look up. A story that was sent, or a withdrawn edition's contents, makes none to anyone but its author and the committee. That includes refusals, counts, each lesson's stories and the words to use. Starting or saving a draft changes only the drafts. | That the list of people, and the replies to changes, give nothing away. The same goes for any new query, until it's added to src/privacy.stet. Nothing checks what the time of a reply gives away. |

The server also checks the rules in src/state.stet on every change. The tests include plain models of the library, of classes and of invitations, people acting at once, late calls, lost replies and crashes. The built server is tried with a library of 300 books, and on data from before there were plans, or givers of roles.

## Reading the code
- share/ has the check itself, which both sides run. Read characters, splitting, letters, words, reading, spacing, story and highlights, in that order. Then changes, class_order and moving compare two teaching orders.
- src/ is the server. state.stet and rules.stet have what's saved and its rules, access.stet says who may see what, and privacy.stet proves that queries tell no more. Each other feature has a file, with its tests beside it.
- site/ is the page, which starts in site/src/app.stet. Its shelves.stet chooses a class's books.

The page uses Stet's look, data tables, sortable lists, diff view, dialogs, menus, toasts, tooltips and icons. It leaves out these:
- **code_view's field** can mark text, but it's for code and doesn't wrap lines, so the editor has its own highlights.
- **MultiSelect** is for picking among options. An alphabet is typed or pasted as one line, and the server splits and checks it.
- **Tabs** suit a few fixed views, and the orders keep growing in number, so Lessons has a select.
- **Data tables** are for sorting and filtering. A plan's changes are short sentences beside its board, and a lesson's stories have one fixed order, so they're plain lists.
- **tree_view** is for selecting among nested items. A lesson's stories are links that open within its row, beside cards that are dragged.
- **extra/undo** keeps a history of its own. The editor's keys type through the browser, so they share its history with the keyboard.
- **Panes** stay side by side or stay stacked, and the editor's two columns only need to stack on a phone.

## Putting it online
The lists' lessons and the words to use are found afresh from every book. For 300 books of 500 characters that takes a tenth of a second. If they're all of the greatest length it takes under a second, or about six with an alphabet of 600 letters, and a call is stopped after ten. A plan's effects check each book twice, and so take twice as long, but editing, adopting or discarding the plan doesn't wait for them. Nor does it wait for each lesson's stories, which take as long as the library's list, with a draft counting as two books. An open page asks for those again only when the order or a story that it lists has changed, or another order is adopted. A class's list takes twice as long too if today's order has 600 letters that its own lacks.

The first start on data from before there were plans makes order 1 of it. An earlier release can't open it after that, nor once a role's giver has been saved, so take a backup first.

Stet's pages are experimental, and `stet doc KNOWN.pages` lists their known bugs.

For a hosting service, run `stet release --verify --target x86_64-linux-gnu` and then `stet deploy docker`, which adds a Dockerfile and out/backup. Ship everything in out/, and give it these settings. `stet doc DEPLOY BACKUPS` has the rest.
- HOST=0.0.0.0 serves other machines, and PORT is 8080 by default. HOSTS lists the names that people call it by, separated by commas, such as notes.example.com or a router's nas.lan or nas.fritz.box. The server refuses any other, apart from an address or a local name such as localhost.
- STET_BEHIND_PROXY=https says that a proxy in front of it handles TLS. With no proxy, as on a local network, set it to `none`. Passwords and cookies then travel unencrypted.
- DATA is the folder that it saves in, which has to be on a disk that lasts. After the first start, set DATA_THERE=1, so that it won't start empty if that disk is missing. Back it up with `out/backup --from FOLDER --to NEW_FOLDER`, and never with cp.
- ADMIN_EMAIL and ADMIN_PASSWORD add an admin. Use an address that's yours, since its mail can reset the password. If no admin can sign in, a new address adds another.
- SMTP is the mail relay's HOST:PORT, and SMTP_LOGIN is user:password@HOST if it needs a login. MAIL_FROM is the sender's address, and SITE_URL is where a mail's links lead.
