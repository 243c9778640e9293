# Primer Workshop

A workshop for first reading books in a local language. It checks that each story uses only the letters and words that children have been taught by its lesson.

- **The committee** lists the alphabet, drags letters and whole words into lessons, and publishes stories or returns them with a note.
- **Authors** see untaught letters highlighted as they type, with the story's earliest lesson, keys for the letters that have been taught, and words that they could use.
- **Teachers** set the lesson that their class has reached, and get its books to read in large type or print as booklets.

NOTES.md has the rules, who may do what, and the open questions.

## Starting it
You need Stet, and Node 22.15 or later. The tests also need Chromium and Python 3.

    ADMIN_EMAIL=you@example.com ADMIN_PASSWORD=… stet run --watch

Open http://127.0.0.1:8081 and sign in as that admin. Add the alphabet under Lessons, and invite the others under People. Until there's a mail relay, mail is printed instead. Any admin can demote or disable another.

    stet prove --thorough
    stet test --thorough --scripts
    stet accept    # after a saved type changes

## What's proved, and what's only tested
| Proved | Only tested |
|-|-|
| Splitting covers every character, and always takes the longest letter that's written there, with that letter's own lesson. So a letter of two characters is never read as its first alone. | Turning typed text into those characters, whatever its capitals, accents and apostrophes. Giving the splitter the whole alphabet, gathering the words of the title and the text, and looking up whole words. |
| Given a story's words, its earliest lesson is exactly the first by which children can read them all. A word has a letter to highlight exactly when they can't read it. | Which of its letters are highlighted, and all that the page draws. |
| No change edits or removes a published edition, which holds its text, its teaching order and its lesson. No book is deleted or goes back to an earlier edition. | That the library shows that edition, and hides a withdrawn one. |
| A new edition has the teaching order that's in force, and the earliest lesson that the check above finds. Its story is one that its author sent, or that of the book's last edition. | That publishing succeeds, and is refused if the screen was out of date. |
| Only the committee or an admin changes the teaching order, publishes or withdraws. Only its author changes a draft, or the story that was sent. Only its teacher changes a class's lesson. | Signing in and giving out roles. That nobody else can learn what's in a draft, nor a teacher what's in a story that's waiting. |

The proofs about saved data take Stet's store on trust, and the server also checks those rules on every change. The tests include two people acting at once, lost replies, crashes, and a library of 300 books on the built server.

## Reading the code
- share/ has the check itself, which both sides run. Read characters, splitting, words and reading, in that order.
- src/ is the server. state.stet and rules.stet have what's saved and its rules, and access.stet says who may see what. Each other feature has a file, with its tests beside it.
- site/ is the page, which starts in site/src/app.stet.

The page uses Stet's look, data tables, sortable lists, diff view, dialogs, menus, toasts, tooltips and icons. It leaves out these:
- **code_view's field** can mark text, but it's for code and doesn't wrap lines, so the editor has its own highlights.
- **MultiSelect** is for picking among options. An alphabet is typed or pasted as one line, and the server splits and checks it.
- **Panes** stay side by side or stay stacked, and the editor's two columns only need to stack on a phone.

## Putting it online
Stet's pages are experimental, and `stet doc KNOWN.pages` lists their known bugs.

For a hosting service, run `stet release --verify --target x86_64-linux-gnu` and then `stet deploy docker`, which adds a Dockerfile and out/backup. Ship everything in out/, and give it these settings. `stet doc DEPLOY BACKUPS` has the rest.
- HOST=0.0.0.0 serves other machines, and PORT is 8080 by default. HOSTS lists the names that people call it by, separated by commas, such as notes.example.com or a router's nas.lan or nas.fritz.box. The server refuses any other, apart from an address or a local name such as localhost.
- STET_BEHIND_PROXY=https says that a proxy in front of it handles TLS. With no proxy, as on a local network, set it to `none`. Passwords and cookies then travel unencrypted.
- DATA is the folder that it saves in, which has to be on a disk that lasts. After the first start, set DATA_THERE=1, so that it won't start empty if that disk is missing. Back it up with `out/backup --from FOLDER --to NEW_FOLDER`, and never with cp.
- ADMIN_EMAIL and ADMIN_PASSWORD add an admin. Use an address that's yours, since its mail can reset the password. If no admin can sign in, a new address adds another.
- SMTP is the mail relay's HOST:PORT, and SMTP_LOGIN is user:password@HOST if it needs a login. MAIL_FROM is the sender's address, and SITE_URL is where a mail's links lead.
