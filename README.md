# Primer Workshop

A workshop for first reading books in a local language. It checks that each story uses only the letters and words that children have been taught by its lesson.

- **The committee** lists the alphabet, drags letters and whole words into lessons in a plan, adopts that as the next teaching order, and publishes stories or returns them with a note.
- **Authors** see untaught letters highlighted as they type, with the story's earliest lesson, keys for the letters that have been taught, and words that they could use.
- **Teachers** set the lesson that their class has reached, and get its books to read in large type or print as booklets. A class finishes the order that it began on, unless a new one only adds to that or its teacher moves it.

Under Lessons, each lesson has its number of stories, which opens to list them. Everyone sees the library's, authors also their own, and the committee also all that are waiting.

Punctuation inside a word is highlighted, since it may be a letter that was mistyped. At a word's start or end, a slip can't be told from real punctuation. So if the alphabet's letter is a꞉, with the letter colon, and an author types "na:" with a plain one, that passes as na. The committee has to watch for those.

NOTES.md has the rules, and who may do what.

## Starting it
You need Stet, and Node 22.15 or later. The tests also need Chromium and Python 3.

    ADMIN_EMAIL=you@example.com ADMIN_PASSWORD=… stet run --watch

Open http://127.0.0.1:8081 and sign in as that admin. Add the alphabet under Lessons, adopt it, and invite the others under People. Until there's a mail relay, mail is printed instead. Any admin can demote or disable another.

    stet prove --thorough
    stet test --thorough --scripts
    stet accept    # after a saved type changes

## What's proved, and what's only tested
| Proved | Where that stops, and is only tested |
|-|-|
| **Letters.** All that was typed is split into letters, always by taking the longest in the whole alphabet, even one with no lesson. Each has its own lesson. So a letter of two characters is never read as its first alone. | Which characters count as the same: that an accent stays with its character and makes it a different one, and that capitals, invisible characters and the kind of apostrophe make no difference. That letters are drawn in the order that they were checked in. |
| **The earliest lesson** is exactly the first by which children can read every word of the title and the text. Every word is found, with any punctuation that's inside it, and with its own lesson as a whole word. By that lesson, any letter that hasn't been taught is inside a whole word that has. | Which characters count as spaces, dashes or other punctuation. |
| **Highlights.** A letter of a word is highlighted just when neither it nor its whole word has been taught. Nothing else is, and the text under the highlights is what was typed. | All that the page draws, and that it passes the right text, order and lesson. |
| **Pages.** A book's pages hold each line of its text that isn't blank, whole and in order, and nothing else. There are as many pages as runs of such lines. | Which lines count as blank. That each page begins at one, and that its words split as they do in the whole text. |
| **The teaching order.** Neither the plan nor an adopted order lists a letter or a whole word twice. Adopted orders are numbered from 1, and never change. | That adding, moving and renumbering do what was asked, and that a letter with punctuation is asked about first. That the right order is opened, and that older data is upgraded. |
| **The plan.** Editing it changes nothing else. It makes no difference to what a query tells a teacher or an author, or to the reply when a story is sent. Adopting or discarding succeeds only for the plan that the call carries. Adopting adds just that plan as the next order, and changes no story or book. | That a plan with no changes is refused, and that any other succeeds. The lists of changes, books and stories, the count of classes, and the reminder. That the page sends the plan that it showed. |
| **A class's order.** Nobody but its teacher changes a class's lesson, or which letters and whole words it counts as taught. Adopting takes along exactly the classes for which the new order only adds things that they haven't reached. Setting a lesson or moving succeeds only if the call names the class's order, and saves just what was chosen. | That the page names the order that it showed, and draws what's taught from it. That a fair move succeeds. |
| **Moving a class.** What's missed is exactly what the other order teaches by that lesson, but for what the class has been taught and the whole words that it can read. A move succeeds only if the call carries that list. The suggested lesson is the latest with nothing missed, up to that order's last, or else 1. | That the page shows that list and that lesson. Which lesson is an order's last. |
| **Publishing.** A new edition has today's teaching order, and its earliest lesson. Its story is one that its author sent, or that of the book's last edition. An approval that succeeds publishes just the story and the order that were on the member's screen, and brings back a withdrawn book only if that screen had it as withdrawn. | That a fair approval succeeds, and that the page sends what it showed. That other calls from a screen that's out of date are refused. That a book keeps its author is checked on every change, and isn't proved. |
| **Notes.** Sending a story again clears the committee's note only if the call carries that note, as the one that was shown. Dropping a returned copy succeeds only for the very copy and note that it carries, and changes no draft or book. | That the page sends what it showed, shows a new note and keeps what was typed. That a fair send or drop succeeds, and that no other late call clears a note. |
| **Editions.** No change edits or removes a published edition. No book is deleted or goes back to an earlier edition. Opening one gives its own text, teaching order and lesson, and its earliest lesson in today's order. | The names on it, the class's lesson on its page and its printed cover, and its links to other editions. |
| **The library** lists just the books that haven't been withdrawn, each with its latest edition's title, approved lesson and earliest lesson in the order that's asked for. That order counts any other letter of today's as one with no lesson. A teacher can open just the editions that haven't been. Withdrawing hides all of a book's editions so far, and putting it back shows only the latest. No change brings back an earlier one. | That the words to use are all there, with the right lessons. |
| **A class's shelves.** The books that are ready are exactly those in the library's list whose earliest lesson has come, and the rest are for later. Both shelves and the search results are sorted by that lesson, and a book that fits none counts as the latest. | That the page passes the list for the class's own order, and its lesson, and the counts and badges that it draws. |
| **Each lesson's stories.** The list for an adopted order or the plan has every story that the viewer may see, once, but for drafts with no words. Each has its first stage, its title and author there, and its earliest lesson in that order, checked as for a class on it. They're in order of stage. The functions that the page uses give a lesson just the stories whose earliest it is, and give none if the list was made for another order. | That titles are in order. That the page passes the order that it shows, and draws each number from the list that it opens. Its links, that it follows changes, and that the plan can be edited meanwhile. |
| **Who may change what.** Only the committee or an admin changes the plan or adopts it, publishes or withdraws. The one exception is an upgrade, which numbers the order that's already in use. Only its author changes a draft, or the story that was sent. | Signing in and giving out roles. That only the committee sets another's name is checked on every change, and isn't proved. |
| **Who may see what.** A draft makes no difference to what a query tells anyone but its author. Nor does a story that was sent or a withdrawn edition's contents, to anyone but its author and the committee. That includes refusals, counts, each lesson's stories and the words to use. Starting or saving a draft changes only the drafts. | The proof covers the queries that src/privacy.stet lists, which today are all but the list of people. That list, any new query and the other replies to changes are only tested, by playing a scene with and without a secret. Nothing checks how long a reply takes. |

The proofs are about calls that don't panic. Those about saved data take Stet's store on trust, and the server also checks the rules in src/state.stet on every change. The tests include plain models of the library and of classes, people acting at once, late calls, lost replies and crashes. The built server is tried with a library of 300 books, and on data from before there were plans.

## Reading the code
- share/ has the check itself, which both sides run. Read characters, splitting, letters, words, reading, story and highlights, in that order. Then changes, class_order and moving compare two teaching orders.
- src/ is the server. state.stet and rules.stet have what's saved and its rules, access.stet says who may see what, and privacy.stet proves that queries tell no more. Each other feature has a file, with its tests beside it.
- site/ is the page, which starts in site/src/app.stet. Its shelves.stet chooses a class's books.

The page uses Stet's look, data tables, sortable lists, diff view, dialogs, menus, toasts, tooltips and icons. It leaves out these:
- **code_view's field** can mark text, but it's for code and doesn't wrap lines, so the editor has its own highlights.
- **MultiSelect** is for picking among options. An alphabet is typed or pasted as one line, and the server splits and checks it.
- **Tabs** suit a few fixed views, and the orders keep growing in number, so Lessons has a select.
- **Data tables** are for sorting and filtering. A plan's changes are short sentences beside its board, and a lesson's stories have one fixed order, so they're plain lists.
- **tree_view** is for selecting among nested items. A lesson's stories are links that open within its row, beside cards that are dragged.
- **Panes** stay side by side or stay stacked, and the editor's two columns only need to stack on a phone.

## Putting it online
The lists' lessons and the words to use are found afresh from every book. For 300 books of 500 characters that takes a tenth of a second. If they're all of the greatest length it takes under a second, or about six with an alphabet of 600 letters, and a call is stopped after ten. A plan's effects check each book twice, and so take twice as long, but editing, adopting or discarding the plan doesn't wait for them. Nor does it wait for each lesson's stories, which take as long as the library's list, with a draft counting as two books. An open page asks for those again only when the order or a story that it lists has changed, or another order is adopted. A class's list takes twice as long too if today's order has 600 letters that its own lacks.

The first start on data from before there were plans makes order 1 of it. An earlier release can't open it after that, so take a backup first.

Stet's pages are experimental, and `stet doc KNOWN.pages` lists their known bugs.

For a hosting service, run `stet release --verify --target x86_64-linux-gnu` and then `stet deploy docker`, which adds a Dockerfile and out/backup. Ship everything in out/, and give it these settings. `stet doc DEPLOY BACKUPS` has the rest.
- HOST=0.0.0.0 serves other machines, and PORT is 8080 by default. HOSTS lists the names that people call it by, separated by commas, such as notes.example.com or a router's nas.lan or nas.fritz.box. The server refuses any other, apart from an address or a local name such as localhost.
- STET_BEHIND_PROXY=https says that a proxy in front of it handles TLS. With no proxy, as on a local network, set it to `none`. Passwords and cookies then travel unencrypted.
- DATA is the folder that it saves in, which has to be on a disk that lasts. After the first start, set DATA_THERE=1, so that it won't start empty if that disk is missing. Back it up with `out/backup --from FOLDER --to NEW_FOLDER`, and never with cp.
- ADMIN_EMAIL and ADMIN_PASSWORD add an admin. Use an address that's yours, since its mail can reset the password. If no admin can sign in, a new address adds another.
- SMTP is the mail relay's HOST:PORT, and SMTP_LOGIN is user:password@HOST if it needs a login. MAIL_FROM is the sender's address, and SITE_URL is where a mail's links lead.
