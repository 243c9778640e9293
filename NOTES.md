# Notes

## Open questions
None.

## Rules that must always hold

### Reading
1. Words are split by taking the longest letter first, so knowing n and g never counts as knowing ng. That's so even while ng has no lesson.
2. Children can read a word once it has been taught as a whole word, or once every letter in it has been taught. A whole word doesn't teach its letters, or any longer word.
3. A story's earliest lesson is the first by which children can read every word of its title and its text.
4. A letter is highlighted just when it hasn't been taught, and nor has its whole word.
5. Wherever the check parts two words, children see them apart.

### The teaching order
6. A letter or a whole word is listed only once. A letter and a whole word may be spelled the same.
7. Every change to the alphabet or the lessons goes into one plan. Until it's adopted, a plan makes no difference to what teachers and authors are told, or to what's published. It's adopted or discarded whole, and only if it has changes and is the one that was on the member's screen. Adopting publishes nothing.
8. Adopted orders are numbered from 1, are dated, and never change. The latest is today's order, which writing, sending, reviewing and approving again go by.

### Publishing
9. A story is published only for its earliest lesson, and so never for one by which children can't read it. The committee publishes only what an author sent, and only the text and the teaching order that were on its screen. An approval from a screen that showed an earlier order is refused, even if that lists just what today's does.
10. A published edition keeps the text, the teaching order and the lesson that it was approved with, whatever an author or the committee changes later, and wherever it's shelved. A correction is a new edition, by the same author, and the old one stays as it was.

### Classes
11. A class begins on today's order when its teacher first sets a lesson, or on the order that they first move it to. From then on, nothing that the committee does changes its lesson, or which letters and whole words it counts as taught. Until then it isn't counted as a class, and its teacher sees lesson 1 of today's order and is told that it hasn't begun. The library offers to begin it at lesson 1 with one press, once an order has been adopted, and it can't begin before that.
12. On adoption, a class moves to the new order by itself just when everything that has a lesson in its own order has the same lesson there, and nothing else is taught there in a lesson that it has reached.
13. Setting a lesson or moving a class is refused from a screen that showed it on another order.
14. The books that are ready for a class are exactly the library's books that it can read by its lesson in its own order. A letter of today's alphabet that its order lacks counts as a letter with no lesson.

### Who may see and do what
Each role can also do all that the ones above it in this table can.

| Who | May |
|-|-|
| A visitor | Sign in, or join as a teacher |
| A teacher | Read and print the library's books, read each adopted order, set the lesson that their own class has reached, and move it to any adopted order, at any lesson |
| An author | Write, change and delete their own drafts, send one to the committee, take it back, and drop a copy that was returned |
| The committee | See and change the plan for the alphabet and the lessons, and adopt or discard it. Read what's been sent, and publish it, even their own, or return it with a note. Withdraw a book, put it back or approve it again. Invite and disable teachers and authors, and make one the other |
| An admin | Give any role, and demote or disable anyone else |

15. Nobody but its author sees or changes a draft. The committee sees only the copy that was sent to it.
16. A teacher never sees a story that hasn't been published, or a book that has been withdrawn. Withdrawing hides all of a book's editions so far, and only the latest can be put back. The book's author can't open it in the library either, but their own story says that it was withdrawn, and still has its latest text.
17. Back and Forward never show a teacher or an author a book that their tab has seen leave the library, even briefly, unless it has been put back. A book's page waits until the server has confirmed that they may still read it. With the link down it says that the book can't be opened, and keeps trying. A book that's already open stays readable. README.md gives the one way in which the shelves fall short of this.
18. No invitation gives a role above teacher that its giver can no longer give, unless it's from before givers were recorded. Its giver is whoever last gave it its role, by sending it or by changing that. As soon as they're disabled, or may no longer give that role, it's withdrawn for good. One as a teacher stays, and so does anyone who has accepted.

### Each lesson's stories
19. No story is counted twice, or under any lesson but its earliest in the order that's shown, and each number is the length of the list that it opens. An adopted order checks a story as for a class on that order, and the plan as if it were adopted.
20. Only the stories that the viewer may open are counted, even as a number. A teacher gets the library, an author also their own waiting stories and drafts, and the committee also all that are waiting. So two authors can write for the same lesson without knowing it.

## Other rules that a user would notice

### Letters and words
- Capitals make no difference, and nor does how an accent was typed, but a letter with an accent or a tone mark is its own letter. Invisible characters are ignored, but for the four that can make text run from right to left. In a story, those are outside the alphabet, and are reported as �.
- Spaces, hyphens and dashes separate words, and other punctuation at a word's start or end is skipped. A run of it with writing directly on both sides is part of the word and outside the alphabet, and the author is told that a space may be missing. Punctuation that's part of a letter, as the colon of a: may be, is always that letter.
- Every kind of apostrophe is the same character to the check, and so is a prime. If it's a letter, it's never taken for a quotation mark. If it isn't, it's punctuation, but ʻ, ʼ, ʽ, ʹ and ꞌ are outside the alphabet anywhere, since those are only used as letters.
- A digit, a symbol or any other character outside the alphabet can only be read in a whole word that's taught. A whole word can begin or end with a glottal stop only once that's in the alphabet, and the member is told to add that letter first.
- There can be 200 lessons, and 600 letters and whole words in all. A letter can have 6 characters, a whole word 40, a title 80 and a story 5,000. A character of a letter or a whole word can have 6 accents.

### Writing
- A line or paragraph separator, a form feed, a vertical tab, U+0085 and a lone carriage return each show as a line break, and a carriage return with a line feed is one. In a title, any break shows as a space. A narrow space or a tab shows as an ordinary space. That goes for a translation too, and saved text stays as it is. The editor swaps them as they're pasted, and a draft that was saved with some gets ordinary ones once that field has been typed in.
- A blank line in a story starts a new page, even if it has invisible characters. A story's translation is for teachers, and isn't checked.
- A letter's or a whole word's key can be undone and redone as typing can, in the title and in the text.
- The lesson that an author is writing for only decides what's highlighted. A story can be sent if it has a title and some words, and fits any lesson.
- An author can go on editing after they send a story. Sending it again replaces the committee's copy, and clears its note. If their screen hadn't shown that note, the send is stopped once, the note is shown, and what they've typed stays. Dropping a returned copy removes its note too.
- Deleting a draft also takes back what was sent. Its book stays, but can no longer be corrected. Delete is stopped once if the story has been changed, sent or decided on since it was shown, and so is taking back a copy that has been replaced.
- An author who is made a teacher can't open their drafts, which are kept for them. What they've already sent can still be published.

### The plan
- Spaces, commas and semicolons separate a list of letters or whole words. If a letter in it has any other punctuation but an apostrophe, or a mathematical sign, each such letter is named and the member is asked first. That includes & % @ and #. Declining adds none of the list, and keeps what was typed.
- Rearranging the alphabet is a change, and a change that's undone by hand is none. While the plan has changes, each of the committee's screens says that they aren't adopted yet.
- Inserting or removing a lesson renumbers the plan alone. Drafts and classes keep their numbers.
- With the plan, the committee sees each letter and whole word that's added, removed or moved, and whether the alphabet is rearranged. It also sees the plan's effects: each library book whose earliest lesson would change, each waiting story that would fit no lesson, and how many classes would be left on earlier orders. That counts those that are behind already, and those whose teacher has been disabled.
- After a change that a member makes on their own page, the plan's effects are hidden until it has been saved and they've been worked out again. The plan can be edited meanwhile.

### Lessons
- Lessons opens on a teacher's own order, on today's for an author and on the plan for a member, even if they have a class. Their class's order is marked in the list of orders.
- Each lesson has its number of stories or says that it has none, and so do the stories that fit no lesson. The number opens a list of their titles, authors and stages. That's in order of stage, and then of title, where capitals and accents make no difference. A title opens the book or the draft, but for a member, a waiting story's opens its review.
- A story counts at the first stage that it's in, by the title and text that it has there: in the library, waiting or draft. A returned story is a draft, and so is a withdrawn book with no correction waiting. A draft isn't counted if its text has no words.
- The numbers follow changes without a reload. After anyone's change to the plan, they're hidden until they've been worked out again. If counting fails, the page says so and tries again.

### Classes and the library
- A class that stays on an earlier order is told of today's. A move to another order is stopped once if the list of what the class would miss is out of date.
- An order that was saved before orders were numbered becomes order 1 if it lists anything, with every class on it. Its date is that of the upgrade. If it was empty, a class keeps its lesson and stays on that empty order, which has no number. It leaves it as a class leaves any other.
- A book's badge, its page and its printed cover give its earliest lesson in the class's order, and the approved one too if that differs. If the class's order isn't today's, the library, the page and the cover give its number. Approving a book again makes a new edition, for its lesson in today's order.
- A book's page lists the words that the viewer's own class can't read by its lesson in its own order, and names that lesson. It also says who approved that edition, and links to the others.
- Publishing a correction returns a withdrawn book to the library, and the member is told so first.
